.blueprint { color-scheme: dark; margin: 0; overflow: hidden; border-radius: 12px; color: #fff; background: var(--blueprint) }

svg {
  display: block;
  width: 100%;
  background: linear-gradient(#ffffff10 1px, transparent 0), linear-gradient(90deg, #ffffff10 1px, transparent 0);
  background-size: 20px 20px;
  fill: none;
  stroke-linejoin: round;
}

polygon { fill: #2d5a93; stroke: #eaf3ff; stroke-width: 1.5 }
polygon.unknown { fill: #ffffff0a; stroke-dasharray: 5 4 }
rect { stroke: #eaf3ff }
.axis { stroke: #9dbbe0; stroke-width: 0.75; stroke-dasharray: 16 4 3 4 }
.break { stroke: var(--blueprint); stroke-width: 7 }

g path { stroke: var(--ink) }
g text { fill: var(--ink); font: 600 15px var(--mono) }
.system { fill: #bcd2ee; font: 11px var(--mono); letter-spacing: 0.1em; text-anchor: end; text-transform: uppercase }

figcaption { display: grid; gap: 0.125rem; margin: 0; padding: 0.75rem 1rem; border-top: 1px solid #ffffff40 }
small { color: #bcd2ee }
.uniform { color: #fff; font: 600 0.875rem / 1.5 var(--mono); overflow-wrap: anywhere }

.thumbnail { flex: none; width: 6.5rem; border-radius: 6px; background: var(--blueprint) }
.thumbnail :is(polygon, rect) { stroke-width: 4 }

@media (width < 36rem) {
  .thumbnail { display: none }
}
