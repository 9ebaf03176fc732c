ul { margin: 0; padding: 0; list-style: none }
li { display: flex; align-items: baseline; justify-content: space-between; gap: 1rem; padding: 0.4rem 0; border-top: 1px solid var(--border) }
li > div { min-width: 0 }
small { display: block; padding-left: 0.15rem; color: var(--muted-foreground); font-size: 0.75rem; overflow-wrap: anywhere }
.questions { color: var(--caution); font-weight: 600 }
.quantity { color: var(--muted-foreground); font-variant-numeric: tabular-nums; white-space: nowrap }
.more { margin-top: 0.25rem }
small .link { font-size: inherit }
