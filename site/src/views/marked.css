.marked { font: 0.8125rem / 1.75 var(--mono); white-space: normal; overflow-wrap: anywhere }
.filler { color: var(--muted-foreground) }
.piece { padding: 0.12em 0.2em; border-radius: 3px; color: var(--ink); background: var(--tint) }

.leftover {
  --ink: #3d2e00;
  --tint: var(--highlighter);
  display: inline-block;
  width: auto;
  min-height: 0;
  font: inherit;
  line-height: 1.2;
  text-decoration: underline dashed 1px;
  text-underline-offset: 0.2em;
}

.conflict { --ink: #fff; --tint: #b9262c; text-decoration: underline wavy 1px }

/* The large form has each piece's name under it. */
.captioned { display: flex; flex-wrap: wrap; align-items: baseline; gap: 0.4rem 0.25rem; font-size: 1.125rem; line-height: 1.4 }
.captioned .piece { padding: 0.35rem 0.55rem; border-radius: 6px; font-weight: 600; line-height: inherit; text-align: center; text-decoration: none }
.captioned .piece::after { content: attr(title); display: block; font: 500 0.6875rem / 1.4 var(--font-sans) }
