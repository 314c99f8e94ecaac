body { background: var(--paper) }
h1, h2 { font-family: var(--font-heading) }

/* The band under the top bar is woven, like an aguayo. */
.shell > header {
  min-height: 3.75rem;
  padding-inline: max(1.25rem, 50% - 46.75rem);
  background: var(--sheet);
  border-bottom: 5px solid;
  border-image: repeating-linear-gradient(90deg,
    #b42a5c 0 44px, #f6e7c4 0 48px, #e9b440 0 62px, #3f8f8a 0 84px, #f6e7c4 0 88px,
    #53285c 0 98px, #e2703a 0 112px, #9aa86a 0 130px, #f6e7c4 0 134px) 5;
}

.brand { display: flex; align-items: center; gap: 0.7rem; min-width: 0 }
.brand img { width: 2rem }

.brand h1 {
  margin: 0;
  font-size: 1.25rem;
  line-height: 1.1;
  overflow: hidden;
  text-overflow: ellipsis;
  white-space: nowrap;
}

.brand small {
  display: block;
  font: 400 0.75rem var(--font-sans);
  letter-spacing: 0;
  color: var(--muted-foreground);
}

.tools { --gap: 0.15rem; flex-wrap: nowrap }

main {
  width: 100%;
  max-width: 96rem;
  min-width: 0;
  margin-inline: auto;
  padding: 0.9rem 1.25rem 3rem;
}

.menu-title { margin: 0; padding: 0.3rem 0.6rem; font: 700 0.95rem var(--font-heading) }

.unreadable { display: flex; flex-wrap: wrap; align-items: center; gap: 0.5rem 1rem; margin-bottom: 0.9rem }
.unreadable p { flex: 1 1 20rem; margin: 0 }
