/* The years */
.years {
  display: flex;
  gap: 0.5rem;
  margin-bottom: 0.7rem;
  padding: 2px;
  border: 0;
  box-shadow: none;
  overflow-x: auto;
}

.years [role=tab] {
  display: grid;
  flex: 1 0 9.5rem;
  grid-template-columns: auto 1fr;
  gap: 0.3rem 0.5rem;
  height: auto;
  margin: 0;
  padding: 0.45rem 0.7rem 0.6rem;
  border: 1px solid var(--line);
  border-radius: var(--radius);
  box-shadow: none;
}

.years [role=tab][aria-selected=true] {
  background: var(--sheet);
  border-color: var(--foreground);
  box-shadow: 0 0 0 1px var(--foreground);
}

.years .year { font: 700 1.25rem/1.2 var(--font-heading); color: var(--foreground) }

.years .verdict {
  display: flex;
  align-items: center;
  gap: 0.2rem;
  justify-self: end;
  font-size: 0.8rem;
  color: var(--alarm);
}

.years .verdict.settled { color: var(--good) }

.years .division {
  display: flex;
  grid-column: 1 / -1;
  height: 5px;
  border-radius: 3px;
  overflow: hidden;
}

.years .division > * { background: var(--use) }

.plan {
  display: grid;
  grid-template-columns: minmax(0, 1fr) clamp(19rem, 26vw, 24rem);
  align-items: start;
  gap: 1rem;
  padding: 0;
}

.land { display: grid; grid-template-columns: minmax(0, 1fr); gap: 0.6rem }

/* The households' harvests */
.harvests {
  display: grid;
  grid-template-columns: repeat(auto-fit, minmax(calc(100% / var(--across) - 0.4rem), 1fr));
  gap: 0.4rem;
  margin: 0;
  padding: 0;
  list-style: none;
}

.harvests li {
  --bar: #d9a02b;
  display: grid;
  align-content: space-between;
  margin: 0;
  padding: 0.35rem 0.6rem 0.5rem;
  font-size: 0.8rem;
  line-height: 1.35;
  overflow-wrap: anywhere;
  border: 1px solid var(--line);
  border-radius: var(--radius);
  background: var(--sheet);
}

.harvests span { color: var(--muted-foreground) }
.harvests progress { width: 100%; height: 5px; margin-top: 0.25rem }
.harvests progress::-webkit-progress-value { background: var(--bar) }
.harvests progress::-moz-progress-bar { background: var(--bar) }

.harvests .short {
  --bar: var(--alarm);
  border-color: var(--alarm);
  box-shadow: 0 0 0 1px var(--alarm);
}

.harvests .short :is(strong, span) { color: var(--alarm) }

/* How many tiles go across at each width, and so which of them are past the second row. */
.harvest-tiles { container-type: inline-size }
.harvest-tiles .unfold { display: none; margin-top: 0.3rem; font-size: 0.8rem }

@container (width < 22rem) {
  .harvests { --across: 2 }
  .harvests.folded li:nth-child(n+5) { display: none }
  .harvests:has(li:nth-child(5)) + .unfold { display: block }
}

@container (22rem <= width < 36rem) {
  .harvests { --across: 3 }
  .harvests.folded li:nth-child(n+7) { display: none }
  .harvests:has(li:nth-child(7)) + .unfold { display: block }
}

@container (36rem <= width < 45rem) {
  .harvests { --across: 4 }
  .harvests.folded li:nth-child(n+9) { display: none }
  .harvests:has(li:nth-child(9)) + .unfold { display: block }
}

@container (45rem <= width < 54rem) {
  .harvests { --across: 5 }
  .harvests.folded li:nth-child(n+11) { display: none }
  .harvests:has(li:nth-child(11)) + .unfold { display: block }
}

@container (54rem <= width < 63rem) {
  .harvests { --across: 6 }
  .harvests.folded li:nth-child(n+13) { display: none }
  .harvests:has(li:nth-child(13)) + .unfold { display: block }
}

@container (width >= 63rem) {
  .harvests { --across: 7 }
  .harvests.folded li:nth-child(n+15) { display: none }
  .harvests:has(li:nth-child(15)) + .unfold { display: block }
}

/* The board */
.board { display: grid; grid-template-columns: 2fr 3fr 1.15fr; gap: 0.6rem }

.column {
  display: flex;
  flex-direction: column;
  min-width: 0;
  padding: 0.5rem;
  border-top: 4px solid var(--use);
  border-radius: var(--radius);
  background: color-mix(in srgb, var(--use) 13%, var(--paper));
}

.column h2 {
  display: flex;
  justify-content: space-between;
  align-items: baseline;
  margin: 0 0.2rem 0.4rem;
  font-size: 1.1rem;
  color: var(--use-text);
}

.column h2 small { font: 600 0.85rem var(--font-sans); color: inherit }

.column .cards {
  display: grid;
  flex: 1;
  grid-template-columns: repeat(auto-fill, minmax(8rem, 1fr));
  align-content: start;
  gap: 0.35rem;
  min-height: 4rem;
}

.cards > li { gap: 0; padding: 0; border-color: var(--line); background: var(--sheet) }
.cards > li:has(.too-soon) { border-color: var(--alarm); box-shadow: 0 0 0 1px var(--alarm) }

.plot-card {
  position: relative;
  align-self: start;
  display: grid;
  flex: 1;
  min-width: 0;
  padding: 0.3rem 0.3rem 0.3rem 0;
  font-size: 0.75rem;
  line-height: 1.3;
  overflow-wrap: anywhere;
}

.plot-card strong { padding-inline-end: 1.2rem; font-size: 0.875rem }

.plot-card .more {
  position: absolute;
  inset: 1px 1px auto auto;
  width: 1.5rem;
  min-width: 0;
  height: 1.5rem;
  min-height: 0;
  padding: 0;
  color: var(--muted-foreground);
}

.plot-card .who, .plot-card .readiness { color: var(--muted-foreground) }
.plot-card .area { white-space: nowrap }
.plot-card .loan { color: var(--use-text); font-weight: 600 }
.plot-card.ready .readiness { color: var(--good) }
.plot-card.too-soon .readiness { color: var(--alarm); font-weight: 600 }
