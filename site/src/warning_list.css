.warnings li { flex-wrap: wrap }
.warnings p { flex: 1 1 16rem; margin: 0; overflow-wrap: anywhere }
