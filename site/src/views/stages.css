.stages { margin: 0; padding: 0; list-style: none; counter-reset: stage; container-type: inline-size }

li {
  counter-increment: stage;
  display: grid;
  grid-template-columns: 1.5rem 7rem 8.5rem 1fr;
  align-items: center;
  gap: 0 0.75rem;
  padding: 0.55rem 0;
  border-top: 1px solid var(--border);
  overflow-wrap: anywhere;
}

li::before {
  content: counter(stage);
  border-radius: 50%;
  color: var(--ink);
  background: var(--tint);
  font: 700 0.75rem / 1.5rem var(--font-sans);
  text-align: center;
}

strong { color: var(--ink) }
small { color: var(--muted-foreground); line-height: 1.3 }

.unknown, .last { --ink: var(--muted-foreground); --tint: var(--muted) }
.unknown strong { font-style: italic; font-weight: 400 }
.has-leftovers { --ink: var(--foreground) }
.has-leftovers::before { color: #3d2e00; background: var(--highlighter) }

@container (width < 30rem) {
  li { grid-template-columns: 1.5rem 7rem 1fr }
  small { grid-column: 2 / -1 }
}
