.pasted { width: 100%; height: 11rem; field-sizing: fixed; font: 0.8125rem / 1.5 var(--mono); white-space: pre }
.options { display: flex; flex-wrap: wrap; align-items: center; gap: 0.5rem 1.5rem }
.inline { display: flex; align-items: center; gap: 0.5rem; white-space: nowrap }

.preview { display: flex; gap: 0.5rem; padding: 0.5rem; overflow-x: auto; border-radius: var(--radius); background: var(--muted); contain: inline-size }
.preview div { flex: 1 0 7.5rem; min-width: 0 }
.preview .main { flex: 3 0 11rem }
.preview select { width: 100%; margin-bottom: 0.25rem }
samp { display: block; height: 1.5rem; padding: 0 0.5rem; overflow: hidden; font: 0.75rem / 1.5rem var(--mono); text-overflow: ellipsis; white-space: nowrap }
.unused samp { color: var(--muted-foreground); text-decoration: line-through }
