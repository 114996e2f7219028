.tags { display: grid; grid-template-columns: repeat(auto-fill, minmax(min(17rem, 100%), 1fr)); padding: 0; list-style: none }
.tags li {
  display: grid;
  justify-items: center;
  margin: 0 -1px -1px 0;
  padding: 2rem 1rem;
  border: 1px dashed var(--input);
  text-align: center;
  break-inside: avoid;
}
.tags b { font-size: 6.5rem; line-height: 1.1 }
