@import "stet/look";

@palette { color: #b42a5c; gray: warm }

:root {
  --font-heading: "Iowan Old Style", "Palatino Linotype", Palatino, Georgia, "Liberation Serif", serif;
  --radius: 10px;
  --paper: light-dark(#faf5ea, #1b1714);
  --sheet: light-dark(#fffdf8, #27221e);
  --line: light-dark(#e3d8c2, #40382f);
  --alarm: light-dark(#b3261e, #ff9d92);
  --good: light-dark(#356b2c, #9bd08a);
}

[data-use=sown] { --use: #b42a5c; --use-text: light-dark(#9c1f4d, #ff9cc0) }
[data-use=resting] { --use: #9aa86a; --use-text: light-dark(#52601f, #c5d493) }
[data-use=grazed] { --use: #3f8f8a; --use-text: light-dark(#1d6661, #86d6d0) }

body { background: var(--paper) }
h1, h2 { font-family: var(--font-heading) }

/* The band under the top bar is woven, like an aguayo. */
.shell > header {
  min-height: 3.75rem;
  padding-inline: max(1.25rem, 50% - 46.75rem);
  background: var(--sheet);
  border-bottom: 5px solid;
  border-image: repeating-linear-gradient(90deg,
    #b42a5c 0 44px, #f6e7c4 0 48px, #e9b440 0 62px, #3f8f8a 0 84px, #f6e7c4 0 88px,
    #53285c 0 98px, #e2703a 0 112px, #9aa86a 0 130px, #f6e7c4 0 134px) 5;
}

.brand { display: flex; align-items: center; gap: 0.7rem; min-width: 0 }
.brand img { width: 2rem }
.brand h1 { margin: 0; font-size: 1.25rem; line-height: 1.1; overflow: hidden; text-overflow: ellipsis; white-space: nowrap }
.brand small { display: block; font: 400 0.75rem var(--font-sans); letter-spacing: 0; color: var(--muted-foreground) }
.tools { --gap: 0.15rem; flex-wrap: nowrap }

main { width: 100%; max-width: 96rem; min-width: 0; margin-inline: auto; padding: 0.9rem 1.25rem 3rem }

/* The years */
.years { display: flex; gap: 0.5rem; margin-bottom: 0.7rem; padding: 2px; border: 0; box-shadow: none; overflow-x: auto }
.years [role=tab] {
  display: grid; flex: 1 0 9.5rem; grid-template-columns: auto 1fr; gap: 0.3rem 0.5rem;
  height: auto; margin: 0; padding: 0.45rem 0.7rem 0.6rem;
  border: 1px solid var(--line); border-radius: var(--radius); box-shadow: none;
}
.years [role=tab][aria-selected=true] { background: var(--sheet); border-color: var(--foreground); box-shadow: 0 0 0 1px var(--foreground) }
.years .year { font: 700 1.25rem/1.2 var(--font-heading); color: var(--foreground) }
.years .verdict { display: flex; align-items: center; gap: 0.2rem; justify-self: end; font-size: 0.8rem; color: var(--alarm) }
.years .verdict.settled { color: var(--good) }
.years .division { display: flex; grid-column: 1 / -1; height: 5px; border-radius: 3px; overflow: hidden }
.years .division > * { background: var(--use) }

.plan { display: grid; grid-template-columns: minmax(0, 1fr) clamp(19rem, 26vw, 24rem); align-items: start; gap: 1rem; padding: 0 }
.land { display: grid; grid-template-columns: minmax(0, 1fr); gap: 0.6rem }

/* The map */
.map { position: relative; margin: 0 }
.preview-note { position: absolute; z-index: 1; inset: 0.6rem auto auto 0.6rem; margin: 0; padding: 0.2rem 0.7rem; border-radius: 1rem; font-size: 0.85rem; font-weight: 600; color: #fff; background: #2d2416 }
.previewing .field:not(.changed) { opacity: 0.5 }
.previewing .path { visibility: hidden }
.previewing .field.changed .soil { stroke: #2d2416; stroke-width: 4 }
.map svg[viewBox]:has(defs) { display: block; width: 100%; height: auto; border-radius: var(--radius); user-select: none }
.map .zoomable-buttons { inset: 0.4rem 0.4rem auto auto }
.map:not(.layout, .large) svg[viewBox]:has(defs) { max-height: max(17rem, 42dvh) }
.map .zoomable-frame { border-radius: var(--radius) }
.map figcaption { display: flex; flex-wrap: wrap; gap: 0.1rem 0.9rem; margin: 0.35rem 0.2rem 0; font-size: 0.78rem; color: var(--muted-foreground) }
.map .hint { margin-inline-start: auto }
.key::before { content: ""; display: inline-block; width: 0.7rem; height: 0.7rem; margin-inline-end: 0.3rem; vertical-align: -1px; border-radius: 3px; background: var(--use) }
.key.bare::before { background: #f3e3bd; box-shadow: inset 0 0 0 1px #bf9f63 }

.ground { fill: light-dark(#dcc39a, #4b3f33) }
.sky { fill: light-dark(#b5d9ea, #1d2547) }
.sun { fill: light-dark(#fff3c4, #e9e6d8) }
.far-hills { fill: light-dark(#a5aec9, #323555) }
.volcano { fill: light-dark(#a2717c, #4d3a56) }
.snow, .salt { fill: light-dark(#fbfaf6, #9d9db5) }
.path { stroke: light-dark(#7a5f3c, #d3bd98); stroke-width: 3; stroke-dasharray: 0.1 7; stroke-linecap: round }

.field { outline: none; cursor: pointer; transition: opacity 0.2s }
.layout .field { cursor: grab }
.field:hover .soil { filter: brightness(1.08) }
.field .soil { stroke: #7a5f3c; stroke-width: 1.5 }
.field[data-use=sown] .soil { fill: url(#quinoa) }
.field[data-use=resting] .soil { fill: url(#scrub) }
.field[data-use=grazed] .soil { fill: url(#pasture) }
.field[data-use=resting].bare .soil { fill: url(#stubble) }
.field[data-use=grazed].bare .soil { fill: url(#stubble); stroke: #3f8f8a; stroke-width: 5 }
.field.alarm .soil { stroke: #d92d20; stroke-width: 3.5; stroke-dasharray: 9 5 }
.field[data-use]:focus-visible > path.soil { stroke: #1b1714; stroke-width: 5; stroke-dasharray: none }
.field text { text-anchor: middle; fill: #2d2416; stroke: #b3bd82; stroke-width: 5; stroke-linejoin: round; paint-order: stroke }
.field[data-use=sown] text { fill: #fff; stroke: #75143a; stroke-width: 6 }
.field[data-use=grazed] text { fill: #fff; stroke: #22645f }
.field.bare text { fill: #2d2416; stroke: #f3e3bd }
.field .name { font: 700 18px var(--font-heading) }
.field .owner { font-size: 13px }
.llama { fill: #fffaf0; stroke: #3b2c1c; stroke-width: 1; stroke-linejoin: round }
.llama.brown { fill: #b97a47 }
.gust { fill: none; stroke: #c2410c; stroke-width: 2.5; stroke-linecap: round }
.trespass { pointer-events: none }
.trespass line { stroke: #fff; stroke-width: 4; stroke-linecap: round }
.mark circle { fill: #d92d20; stroke: #fff; stroke-width: 2.5 }
.mark path { stroke: #fff; stroke-width: 3; stroke-linecap: round }

@media (prefers-reduced-motion: no-preference) {
  .gust { animation: blow 2.2s ease-in-out infinite alternate }
}

@keyframes blow { from { translate: -5px 0; opacity: 0.55 } to { translate: 5px 0 } }

/* The households' harvests */
.harvests { display: grid; grid-template-columns: repeat(auto-fit, minmax(8.75rem, 1fr)); gap: 0.4rem; margin: 0; padding: 0; list-style: none }
.harvests li {
  --bar: #d9a02b;
  display: grid; align-content: space-between; margin: 0; padding: 0.35rem 0.6rem 0.5rem; font-size: 0.8rem; line-height: 1.35; overflow-wrap: anywhere;
  border: 1px solid var(--line); border-radius: var(--radius); background: var(--sheet);
}
.harvests span { color: var(--muted-foreground) }
.harvests progress { width: 100%; height: 5px; margin-top: 0.25rem }
.harvests progress::-webkit-progress-value { background: var(--bar) }
.harvests progress::-moz-progress-bar { background: var(--bar) }
.harvests .short { --bar: var(--alarm); border-color: var(--alarm); box-shadow: 0 0 0 1px var(--alarm) }
.harvests .short :is(strong, span) { color: var(--alarm) }

/* The concerns */
.concerns > header { display: flex; flex-wrap: wrap; align-items: center; justify-content: space-between; gap: 0.4rem }
.concerns h2 { margin: 0; font-size: 1.2rem }
.concerns > ul { display: grid; gap: 0.5rem; margin: 0.5rem 0 0; padding: 0; list-style: none; outline: none }
.concern {
  display: grid; grid-template-columns: auto minmax(0, 1fr); gap: 0.1rem 0.6rem; margin: 0; padding: 0.65rem 0.7rem;
  border: 1px solid var(--line); border-radius: var(--radius); background: var(--sheet); overflow-wrap: anywhere;
}
.concern .sign {
  display: grid; grid-row: span 2; place-items: center; width: 1.9rem; height: 1.9rem; border-radius: 50%;
  color: var(--alarm); background: color-mix(in srgb, var(--alarm) 12%, transparent);
}
.concern h3 { margin: 0; font: 600 0.92rem/1.3 var(--font-sans); letter-spacing: 0; text-wrap: wrap }
.concern p { margin: 0; font-size: 0.8rem; line-height: 1.35; color: var(--muted-foreground) }
.concern .find { grid-column: 2; justify-self: start; font-size: 0.8rem }
.exchanges { display: grid; grid-column: 1 / -1; gap: 0.3rem; margin-top: 0.35rem }
.exchanges h4 { margin: 0; font: 600 0.68rem var(--font-sans); letter-spacing: 0.05em; text-transform: uppercase; color: var(--muted-foreground) }
.exchanges .no-exchange { padding-inline-start: 2.5rem; font-style: italic }
.offer { display: flex; align-items: center; justify-content: space-between; gap: 0.5rem; padding: 0.4rem 0.4rem 0.4rem 0.6rem; border-radius: 8px; background: color-mix(in srgb, #e9b440 15%, var(--sheet)) }
.offer:hover, .offer:focus-within { background: color-mix(in srgb, #e9b440 28%, var(--sheet)) }
.offer button { flex: none }
.steps { margin: 0; padding: 0; list-style: none; font-size: 0.85rem; line-height: 1.35 }
.steps li { margin: 0 }
.steps li + li::before { content: "+ "; color: var(--muted-foreground) }
.offer .benefit { color: var(--good) }
.offer .drawback { color: var(--alarm) }
.all-settled {
  display: grid; justify-items: center; gap: 0.3rem; margin-top: 0.5rem; padding: 1.75rem 1.25rem; text-align: center;
  border-radius: var(--radius); background: color-mix(in srgb, #e9b440 16%, var(--paper));
}
.all-settled svg { width: 2.5rem; height: 2.5rem; color: #d9a02b }
.all-settled p { margin: 0; font-size: 0.875rem; color: var(--muted-foreground) }

/* A draft */
dialog.draft { width: 34rem }
.draft p { margin: 0.5rem 0 0 }
.draft .summary { font-weight: 600; color: var(--foreground) }
.draft footer { display: flex; justify-content: end; gap: 0.5rem; margin-top: 1rem }
.draft-years { max-height: 50dvh; margin: 0.75rem 0 0; padding: 0; list-style: none; overflow-y: auto; font-size: 0.9rem }
.draft-years > li { display: grid; grid-template-columns: 3.5rem 1fr; margin: 0; padding-block: 0.5rem; border-top: 1px solid var(--line) }
.draft-years ul { margin: 0; padding: 0; list-style: none }
.draft-years .left { color: var(--alarm) }

/* The board */
.board { display: grid; grid-template-columns: 2fr 3fr 1.15fr; gap: 0.6rem }
.column {
  display: flex; flex-direction: column; min-width: 0; padding: 0.5rem;
  border-top: 4px solid var(--use); border-radius: var(--radius);
  background: color-mix(in srgb, var(--use) 13%, var(--paper));
}
.column h2 { display: flex; justify-content: space-between; align-items: baseline; margin: 0 0.2rem 0.4rem; font-size: 1.1rem; color: var(--use-text) }
.column h2 small { font: 600 0.85rem var(--font-sans); color: inherit }
.column .cards { display: grid; flex: 1; grid-template-columns: repeat(auto-fill, minmax(8rem, 1fr)); align-content: start; gap: 0.35rem; min-height: 4rem }
.cards > li { gap: 0; padding: 0; border-color: var(--line); background: var(--sheet) }
.cards > li:has(.too-soon) { border-color: var(--alarm); box-shadow: 0 0 0 1px var(--alarm) }
.plot-card { position: relative; align-self: start; display: grid; flex: 1; min-width: 0; padding: 0.3rem 0.3rem 0.3rem 0; font-size: 0.75rem; line-height: 1.3; overflow-wrap: anywhere }
.plot-card strong { padding-inline-end: 1.2rem; font-size: 0.875rem }
.plot-card .more { position: absolute; inset: 1px 1px auto auto; width: 1.5rem; min-width: 0; height: 1.5rem; min-height: 0; padding: 0; color: var(--muted-foreground) }
.plot-card .who, .plot-card .readiness { color: var(--muted-foreground) }
.plot-card .area { white-space: nowrap }
.plot-card .loan { color: var(--use-text); font-weight: 600 }
.plot-card.ready .readiness { color: var(--good) }
.plot-card.too-soon .readiness { color: var(--alarm); font-weight: 600 }

/* The register */
.ledger { display: grid; grid-template-columns: minmax(0, 1fr); gap: 0.6rem; padding: 0.9rem 1rem 1rem; border: 1px solid var(--line); border-radius: var(--radius); background: var(--sheet); --row-background: var(--sheet) }
.ledger > header { display: flex; flex-wrap: wrap; align-items: center; justify-content: space-between; gap: 0.5rem }
.ledger > header h2 { margin: 0; font-size: 1.25rem }
.register { display: grid; grid-template-columns: clamp(22rem, 32vw, 28rem) minmax(0, 1fr); align-items: start; gap: 1rem }
.register > * { min-width: 0 }
.ledger > header h2 { margin-inline-end: auto }
.ledger > p { margin: 0; font-size: 0.9rem }
.rules { margin: 0; padding-inline-start: 1.1rem; font-size: 0.9rem }
.pair { display: grid; grid-template-columns: 1fr 1fr; align-items: start; gap: 0.75rem }
.labeled { display: grid; gap: 0.35rem }
.labeled small { color: var(--muted-foreground) }
dialog.form { width: 30rem }
dialog.form .aside { margin-inline-end: auto }

/* All years */
.overview :is(th, td) { height: auto; padding-block: 3px }
.overview :is(th, td):first-child, .overview :is(th, td):nth-child(2) { width: 9rem }
.overview th:nth-child(n+3) { padding-inline: 0.7rem }
.overview td.by-year { padding-inline: 3px }
.overview .columns { align-items: start }
.tile { display: block; width: 100%; min-width: 5.5rem; min-height: 0; padding: 0.25rem 0.5rem; border-radius: 6px; font-size: 0.82rem; text-align: start; print-color-adjust: exact }
.tile.harvest { background: color-mix(in srgb, #e9b440 20%, var(--sheet)) }
.tile[data-use=sown] { color: #fff; background: var(--use) }
.tile[data-use=resting] { color: var(--use-text); background: color-mix(in srgb, var(--use) 20%, var(--sheet)) }
.tile[data-use=grazed] { color: #fff; background: #2c7a75 }
.tile.alarm { font-weight: 700; color: var(--alarm); background: var(--sheet); box-shadow: inset 0 0 0 2px var(--alarm) }
.agenda { margin: 0; padding: 0; list-style: none; font-size: 0.9rem }

@media print {
  :root { --paper: #fff; --sheet: #fff }
  .tools, .print { display: none }
  main { padding: 0.5rem 0 }
  .ledger { padding: 0; border: 0 }
  .overview :is(th, td):first-child, .overview :is(th, td):nth-child(2) { width: auto }
  .tile { min-width: 0; padding-block: 0.1rem; font-size: 0.7rem; white-space: normal }
}

.menu-title { margin: 0; padding: 0.3rem 0.6rem; font: 700 0.95rem var(--font-heading) }

@media (max-width: 62rem) {
  .plan, .register { grid-template-columns: minmax(0, 1fr) }

  /* With one column, the concerns come straight after the map. */
  .land { display: contents }
  .board { order: 1 }
}

@media (max-width: 44rem) {
  main { padding-inline: 0.75rem }
  .board { grid-template-columns: 1fr }
  .shell > header { padding-inline: 0.75rem }
  .shell > header:has(.new-village) img, .brand .subject { display: none }
  .tools .new-village { padding-inline: 0.5rem; font-size: 0.8rem }
  .harvests { grid-template-columns: repeat(auto-fit, minmax(7rem, 1fr)) }
  .harvests li { padding-inline: 0.45rem; font-size: 0.75rem }
  .map .hint { margin: 0 }
  .map .zoomable-buttons { inset: 0 0 auto auto; scale: 0.75; transform-origin: top right }
}
