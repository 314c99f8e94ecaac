/* The register */
.ledger {
  display: grid;
  grid-template-columns: minmax(0, 1fr);
  gap: 0.6rem;
  padding: 0.9rem 1rem 1rem;
  border: 1px solid var(--line);
  border-radius: var(--radius);
  background: var(--sheet);
  --row-background: var(--sheet);
}

.ledger > header {
  display: flex;
  flex-wrap: wrap;
  align-items: center;
  justify-content: space-between;
  gap: 0.5rem;
}

.ledger > header h2 { margin: 0; font-size: 1.25rem }

.register {
  display: grid;
  grid-template-columns: clamp(22rem, 32vw, 28rem) minmax(0, 1fr);
  align-items: start;
  gap: 1rem;
}

.register > * { min-width: 0 }
.ledger > header h2 { margin-inline-end: auto }
.ledger > p { margin: 0; font-size: 0.9rem }
.rules { margin: 0; padding-inline-start: 1.1rem; font-size: 0.9rem }
.pair { display: grid; grid-template-columns: 1fr 1fr; align-items: start; gap: 0.75rem }
.labeled { display: grid; gap: 0.35rem }
.labeled small { color: var(--muted-foreground) }
.grazed-years > div { display: grid; grid-template-columns: repeat(auto-fill, 4.5rem); gap: 0.5rem }
/* With many households these scroll, so that the remainder and Save stay in sight. */
.borrowers { max-height: 40dvh; margin-inline: -4px; padding: 4px; overflow-y: auto }
.borrowers small, .owner-lacks { font-size: 0.8rem; color: var(--alarm) }
form:has(.borrowers) > p { margin: 0 }
dialog.form { width: 30rem }
dialog.form .aside { margin-inline-end: auto }
.outcome { display: grid; gap: 0.5rem }
.outcome p { margin: 0 }
