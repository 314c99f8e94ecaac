/* The map */
.map { position: relative; margin: 0 }

.preview-note {
  position: absolute;
  z-index: 1;
  inset: 0.6rem auto auto 0.6rem;
  margin: 0;
  padding: 0.2rem 0.7rem;
  border-radius: 1rem;
  font-size: 0.85rem;
  font-weight: 600;
  color: #fff;
  background: #2d2416;
}

.previewing .field:not(.changed) { opacity: 0.5 }
.previewing .path { visibility: hidden }
.previewing .field.changed .soil { stroke: #2d2416; stroke-width: 4 }

.map svg[viewBox]:has(defs) {
  display: block;
  width: 100%;
  height: auto;
  border-radius: var(--radius);
  user-select: none;
}

.map .zoomable-buttons { inset: 0.4rem 0.4rem auto auto }
.map:not(.layout, .large) svg[viewBox]:has(defs) { max-height: max(17rem, 42dvh) }
.map .zoomable-frame { border-radius: var(--radius) }

.map figcaption {
  display: flex;
  flex-wrap: wrap;
  gap: 0.1rem 0.9rem;
  margin: 0.35rem 0.2rem 0;
  font-size: 0.78rem;
  color: var(--muted-foreground);
}

.map .hint { margin-inline-start: auto }

.key::before {
  content: "";
  display: inline-block;
  width: 0.7rem;
  height: 0.7rem;
  margin-inline-end: 0.3rem;
  vertical-align: -1px;
  border-radius: 3px;
  background: var(--use);
}

.key.bare::before { background: #f3e3bd; box-shadow: inset 0 0 0 1px #bf9f63 }

.ground { fill: light-dark(#dcc39a, #4b3f33) }
.sky { fill: light-dark(#b5d9ea, #1d2547) }
.sun { fill: light-dark(#fff3c4, #e9e6d8) }
.far-hills { fill: light-dark(#a5aec9, #323555) }
.volcano { fill: light-dark(#a2717c, #4d3a56) }
.snow, .salt { fill: light-dark(#fbfaf6, #9d9db5) }

.path {
  stroke: light-dark(#7a5f3c, #d3bd98);
  stroke-width: 3;
  stroke-dasharray: 0.1 7;
  stroke-linecap: round;
}

.field { outline: none; cursor: pointer; transition: opacity 0.2s }
.layout .field { cursor: grab }
.field:hover .soil { filter: brightness(1.08) }
.field .soil { stroke: #7a5f3c; stroke-width: 1.5 }
.field[data-use=sown] .soil { fill: url(#quinoa) }
.field[data-use=resting] .soil { fill: url(#scrub) }
.field[data-use=grazed] .soil { fill: url(#pasture) }
.field[data-use=resting].bare .soil { fill: url(#stubble) }
.field[data-use=grazed].bare .soil { fill: url(#stubble); stroke: #3f8f8a; stroke-width: 5 }
.field.alarm .soil { stroke: #d92d20; stroke-width: 3.5; stroke-dasharray: 9 5 }

.field[data-use]:focus-visible > path.soil {
  stroke: #1b1714;
  stroke-width: 5;
  stroke-dasharray: none;
}

.field text {
  text-anchor: middle;
  fill: #2d2416;
  stroke: #b3bd82;
  stroke-width: 5;
  stroke-linejoin: round;
  paint-order: stroke;
}

.field[data-use=sown] text { fill: #fff; stroke: #75143a; stroke-width: 6 }
.field[data-use=grazed] text { fill: #fff; stroke: #22645f }
.field.bare text { fill: #2d2416; stroke: #f3e3bd }
.field .name { font: 700 18px var(--font-heading) }
.field .owner { font-size: 13px }
.llama { fill: #fffaf0; stroke: #3b2c1c; stroke-width: 1; stroke-linejoin: round }
.llama.brown { fill: #b97a47 }
.gust { fill: none; stroke: #c2410c; stroke-width: 2.5; stroke-linecap: round }
.trespass { pointer-events: none }
.trespass line { stroke: #fff; stroke-width: 4; stroke-linecap: round }
.mark circle { fill: #d92d20; stroke: #fff; stroke-width: 2.5 }
.mark path { stroke: #fff; stroke-width: 3; stroke-linecap: round }

@media (prefers-reduced-motion: no-preference) {
  .gust { animation: blow 2.2s ease-in-out infinite alternate }
}

@keyframes blow { from { translate: -5px 0; opacity: 0.55 } to { translate: 5px 0 } }
