/* All years */
.overview :is(th, td) { height: auto; padding-block: 3px }
.overview :is(th, td):first-child, .overview :is(th, td):nth-child(2) { width: 9rem }
.overview th:nth-child(n+3) { padding-inline: 0.7rem }
.overview td.by-year { padding-inline: 3px }
.overview .loans table { max-width: 40rem }
.overview .columns { align-items: start }

.tile {
  display: block;
  width: 100%;
  min-width: 5.5rem;
  min-height: 0;
  padding: 0.25rem 0.5rem;
  border-radius: 6px;
  font-size: 0.82rem;
  text-align: start;
  print-color-adjust: exact;
}

.tile .part { display: block; font-size: 0.92em }
.tile.harvest { background: color-mix(in srgb, #e9b440 20%, var(--sheet)) }
.tile[data-use=sown] { color: #fff; background: var(--use) }

.tile[data-use=resting] {
  color: var(--use-text);
  background: color-mix(in srgb, var(--use) 20%, var(--sheet));
}

.tile[data-use=grazed] { color: #fff; background: #2c7a75 }

.tile.alarm {
  font-weight: 700;
  color: var(--alarm);
  background: var(--sheet);
  box-shadow: inset 0 0 0 2px var(--alarm);
}

.agenda { margin: 0; padding: 0; list-style: none; font-size: 0.9rem }

/* A plan of many years is too wide for an upright sheet. */
@page { size: landscape }

@media screen {
  .paper-only { display: none }
}

@media print {
  html:root { --paper: #fff; --sheet: #fff }
  .tools, .print, .screen-only { display: none }
  main { padding: 0.5rem 0 }
  .ledger { padding: 0; border: 0 }
  .overview :is(th, td):first-child, .overview :is(th, td):nth-child(2) { width: 7.5rem }
  .tile { min-width: 0; padding-block: 0.1rem; font-size: 0.7rem; white-space: normal }

  /* A part may wrap, so a line shows where each begins. */
  .tile .part { margin-top: 0.2rem; padding-top: 0.15rem; border-top: 1px solid }

  /* However long a name is, it wraps and doesn't push the last years off the sheet. */
  .overview :has(> table) { margin-inline: 0 }
  .overview td { white-space: normal; overflow-wrap: anywhere }
}
