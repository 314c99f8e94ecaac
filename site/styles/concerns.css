/* The concerns */
.concerns > header {
  display: flex;
  flex-wrap: wrap;
  align-items: center;
  justify-content: space-between;
  gap: 0.4rem;
}

.concerns h2 { margin: 0; font-size: 1.2rem }

.concerns > ul {
  display: grid;
  gap: 0.5rem;
  margin: 0.5rem 0 0;
  padding: 0;
  list-style: none;
  outline: none;
}

.concern {
  display: grid;
  grid-template-columns: auto minmax(0, 1fr);
  gap: 0.1rem 0.6rem;
  margin: 0;
  padding: 0.65rem 0.7rem;
  border: 1px solid var(--line);
  border-radius: var(--radius);
  background: var(--sheet);
  overflow-wrap: anywhere;
}

.concern .sign {
  display: grid;
  grid-row: span 2;
  place-items: center;
  width: 1.9rem;
  height: 1.9rem;
  border-radius: 50%;
  color: var(--alarm);
  background: color-mix(in srgb, var(--alarm) 12%, transparent);
}

.concern h3 {
  margin: 0;
  font: 600 0.92rem/1.3 var(--font-sans);
  letter-spacing: 0;
  text-wrap: wrap;
}

.concern p { margin: 0; font-size: 0.8rem; line-height: 1.35; color: var(--muted-foreground) }
.concern .find { grid-column: 2; justify-self: start; font-size: 0.8rem }
.exchanges { display: grid; grid-column: 1 / -1; gap: 0.3rem; margin-top: 0.35rem }

.exchanges h4 {
  margin: 0;
  font: 600 0.68rem var(--font-sans);
  letter-spacing: 0.05em;
  text-transform: uppercase;
  color: var(--muted-foreground);
}

.exchanges .no-exchange { padding-inline-start: 2.5rem; font-style: italic }

.offer {
  display: flex;
  align-items: center;
  justify-content: space-between;
  gap: 0.5rem;
  padding: 0.4rem 0.4rem 0.4rem 0.6rem;
  border-radius: 8px;
  background: color-mix(in srgb, #e9b440 15%, var(--sheet));
}

.offer:hover, .offer:focus-within { background: color-mix(in srgb, #e9b440 28%, var(--sheet)) }
.offer button { flex: none }
.steps { margin: 0; padding: 0; list-style: none; font-size: 0.85rem; line-height: 1.35 }
.steps li { margin: 0 }
.steps li + li::before { content: "+ "; color: var(--muted-foreground) }
.offer .benefit { color: var(--good) }
.offer .drawback { color: var(--alarm) }

.all-settled {
  display: grid;
  justify-items: center;
  gap: 0.3rem;
  margin-top: 0.5rem;
  padding: 1.75rem 1.25rem;
  text-align: center;
  border-radius: var(--radius);
  background: color-mix(in srgb, #e9b440 16%, var(--paper));
}

.all-settled svg { width: 2.5rem; height: 2.5rem; color: #d9a02b }
.all-settled p { margin: 0; font-size: 0.875rem; color: var(--muted-foreground) }

/* A draft */
dialog.draft { width: 34rem }
.draft p { margin: 0.5rem 0 0 }
.draft .summary { font-weight: 600; color: var(--foreground) }
.draft footer { display: flex; justify-content: end; gap: 0.5rem; margin-top: 1rem }

.draft-years {
  max-height: 50dvh;
  margin: 0.75rem 0 0;
  padding: 0;
  list-style: none;
  overflow-y: auto;
  font-size: 0.9rem;
}

.draft-years > li {
  display: grid;
  grid-template-columns: 3.5rem 1fr;
  margin: 0;
  padding-block: 0.5rem;
  border-top: 1px solid var(--line);
}

.draft-years ul { margin: 0; padding: 0; list-style: none }
.draft-years .left { color: var(--alarm) }
