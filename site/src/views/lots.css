.controls { justify-content: space-between; margin-bottom: 1rem }
.controls input { width: 16rem }
.cards { display: grid; grid-template-columns: repeat(auto-fill, minmax(min(30rem, 100%), 1fr)); gap: 1rem }
.card { padding: 1rem 1rem 0.6rem }

header { display: flex; flex-wrap: nowrap; align-items: start; gap: 1rem; margin-bottom: 0.6rem }
header > div { flex: 1; min-width: 0 }
header .verdict { display: inline-block; white-space: normal; overflow-wrap: anywhere }
h2 { margin-top: 0.4rem; font-size: 1rem; line-height: 1.35; overflow-wrap: anywhere; text-wrap: wrap }

.total { flex: none; max-width: 8rem; margin: 0; color: var(--muted-foreground); font-size: 0.75rem; text-align: right }
.total b { display: block; color: var(--foreground); font-size: 1.5rem; line-height: 1.1 }

.on-rules { margin: 0 0 0.5rem; color: var(--primary); font-size: 0.8125rem; font-weight: 600 }

.candidates { margin-top: 0.5rem; padding-left: 0.9rem; border-left: 2px dashed var(--border) }

details { padding: 0; border: 0; border-top: 1px dashed var(--border) }
summary { padding: 0.5rem 0 0.3rem; color: var(--caution); font-size: 0.8125rem }
