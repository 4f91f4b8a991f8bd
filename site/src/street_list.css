.street-list {
  width: min(54rem, 100vw - 1.5rem);
  max-width: none;
  padding-top: 0;
  scroll-padding-block: 6rem 3rem; /* A street that's scrolled to stays clear of the header. */
}

header {
  position: sticky;
  top: 0;
  z-index: 1;
  padding-block: 1.25rem 0.75rem;
  border-bottom: 1px solid var(--border);
  background: inherit;
}

ol {
  display: grid;
  grid-template-columns: repeat(auto-fill, minmax(11.5rem, 1fr));
  gap: 0.6rem;
  margin: 0.75rem 0 0;
  padding: 0;
  list-style: none;
}

li { margin: 0 }

li a {
  display: grid;
  gap: 0.35rem;
  height: 100%;
  padding: 0.65rem 0.75rem;
  border: 2px solid var(--border);
  border-radius: var(--radius);
  color: inherit;
  font-size: 0.85rem;
  text-decoration: none;
}

li a:hover { background: var(--muted) }
li a[aria-current] { border-color: var(--primary) }

.mine { outline: none }
.mine ol:empty { display: none }
.mine li { display: grid; grid-template: 1fr auto / minmax(0, 1fr) }
.mine li a { grid-template-rows: 1fr }
.actions { display: flex; justify-content: end }

.faces, .stars, .stars span { display: flex }
.faces :global(svg) { width: 1.6rem; height: 1.6rem }
.stars { color: var(--muted-foreground) }
.earned :global(svg) { fill: #ffcb3d; stroke: #a86f00 }
h3 { margin: 1.25rem 0 0; font: italic 700 1.2rem var(--font-heading) }
.about { margin: 0.25rem 0 0; font-size: 0.9rem }

@media (max-width: 640px) {
  .street-list { scroll-padding-top: 8.5rem }
  .street-list header { flex-wrap: wrap; justify-content: space-between; row-gap: 0.25rem; padding-top: 0.75rem }
  .make { flex-basis: 100%; order: 1 }
  ol { grid-template-columns: 1fr 1fr }
  .faces :global(svg) { width: 1.15rem; height: 1.15rem }
}

@media (max-width: 420px) {
  .street-list { padding-inline: 0.75rem }
  .street-list header { gap: 0.5rem; font-size: 0.9rem }
  .street-list h2 { font-size: 1.2rem }
}

@media (max-width: 350px) {
  li a { padding-inline: 0.4rem }
}
