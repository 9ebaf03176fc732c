@import "stet/look";

@palette { color: #1d5aa6; gray: cool }

:root {
  --radius: 8px;
  --mono: ui-monospace, "SF Mono", Menlo, Consolas, "Liberation Mono", monospace;
  --blueprint: #11325c;
  --highlighter: #ffe14d;
  --caution: light-dark(#855400, #f3c65c);
  --gutter: max(1rem, (100% - 76rem) / 2);
}

/* An attribute has the same hue wherever it appears. */
:where([data-attribute]) {
  --hue: 250;
  --chroma: 1;
  --ink: light-dark(oklch(42% calc(0.14 * var(--chroma)) var(--hue)), oklch(86% calc(0.1 * var(--chroma)) var(--hue)));
  --tint: light-dark(oklch(94% calc(0.04 * var(--chroma)) var(--hue)), oklch(32% calc(0.06 * var(--chroma)) var(--hue)));
}

[data-attribute="diameter"] { --hue: 258 }
[data-attribute="spacing"] { --hue: 200 }
[data-attribute="length"] { --hue: 145 }
[data-attribute="head"] { --hue: 305 }
[data-attribute="material"] { --hue: 0 }
[data-attribute="finish"] { --hue: 55 }
[data-attribute="grade"], [data-attribute="drive"], [data-attribute="feature"] { --chroma: 0.2 }

[data-status="identical"] { --status: #1f9d63 }
[data-status="possible"] { --status: #eda916 }
[data-status="unmatched"] { --status: #8fa3bd }
[data-status="unrecognized"] { --status: #d2555a }

.verdict { padding: 0.15rem 0.5rem; border-radius: 1rem; background: color-mix(in srgb, var(--status) 22%, transparent); font-size: 0.75rem; font-weight: 600; white-space: nowrap }

.assumed { display: block; color: var(--primary); font-size: 0.75rem; font-style: italic; white-space: normal; overflow-wrap: anywhere }

.masthead { display: flex; flex-wrap: wrap; align-items: center; gap: 0.75rem; padding: 1rem var(--gutter); color: #fff; background: var(--blueprint) }
.masthead > svg { width: 2.5rem; height: 2.5rem; color: var(--highlighter) }
.masthead hgroup { flex: 1 1 16rem; gap: 0 }
.masthead h1 { font-size: 1.25rem }
.masthead hgroup p { margin: 0; color: #bcd2ee }
.toolbar { --gap: 0.25rem }
.toolbar > .ghost { color: #fff }
.toolbar > .ghost:is(:hover, [aria-expanded="true"]) { background: #ffffff22 }
.toolbar > .primary { margin-left: 0.5rem; color: #241c00; background: var(--highlighter) }
.toolbar > :focus-visible { outline-color: #fff }

dialog.broad { width: 72rem; max-width: calc(100vw - 1rem) }
dialog.roomy { width: 48rem; max-width: calc(100vw - 1rem) }

main { display: grid; grid-template-columns: minmax(0, 1fr); gap: 1.25rem; padding: 1.25rem var(--gutter) 4rem }

h3 { margin-bottom: 0.35rem; font-size: 0.875rem }
.lead { margin: 0 0 1rem; color: var(--muted-foreground) }

.halves { display: grid; grid-template-columns: minmax(0, 1.1fr) minmax(0, 1fr); align-items: start; gap: 1.5rem 2.5rem }
.halves.uneven { grid-template-columns: minmax(0, 2fr) minmax(0, 3fr) }
.examples, .field { --gap: 0.375rem }
.term-tools { margin-bottom: 1rem }
.term-tools input { flex: 1 1 10rem; width: auto }
.row-actions { display: inline-flex; gap: 0.25rem }
.examples [aria-pressed="true"] { color: var(--primary-foreground); background: var(--primary) }
input.description { height: 2.75rem; font: 1rem var(--mono) }

@media (width < 56rem) {
  .halves, .halves.uneven { grid-template-columns: minmax(0, 1fr) }
}

@media (width < 36rem) {
  .toolbar { --gap: 0; width: 100%; justify-content: space-between }
  .toolbar > button > svg { display: none }
  [role="tablist"] { flex-wrap: wrap; row-gap: 0 }
}
