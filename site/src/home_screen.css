.new-course { max-width: 32rem; align-items: start }
.new-course > div { flex: 1 }

.course-cards, .steps {
  display: grid;
  grid-template-columns: repeat(auto-fill, minmax(min(18rem, 100%), 1fr));
  gap: 1rem;
  padding: 0;
  list-style: none;
}
.course-cards li, .steps li { margin: 0 }
.course-cards .card {
  display: grid;
  justify-items: start;
  align-content: start;
  gap: 0.6rem;
  height: 100%;
  color: inherit;
  text-decoration: none;
  overflow-wrap: anywhere;
}
.course-cards .card:hover { border-color: var(--primary) }

.steps { counter-reset: step }
.steps li { display: grid; align-content: start; gap: 0.5rem; padding: 1.25rem; border-radius: var(--radius); background: var(--muted) }
.steps li::before { counter-increment: step; content: counter(step); color: var(--primary-text); font: 700 2rem/1 var(--font-heading) }
