.summary { display: flex; flex-wrap: wrap; align-items: center; justify-content: space-between; gap: 0.5rem 1.5rem }
p { display: flex; flex-wrap: wrap; align-items: center; gap: 0.25rem 0.75rem; margin: 0 }
strong { font-size: 1.125rem }
ul { display: flex; flex-wrap: wrap; gap: 0.25rem 1.25rem; margin: 0; padding: 0; list-style: none }
li { color: var(--muted-foreground) }
b { color: var(--foreground) }
li::before { content: ""; display: inline-block; width: 0.6rem; height: 0.6rem; margin-right: 0.4rem; border-radius: 2px; background: var(--status) }
.bar { display: flex; flex-basis: 100%; height: 0.5rem; overflow: hidden; border-radius: 1rem; background: var(--muted) }
.bar div { background: var(--status); transition: flex-grow 0.4s }
