.link-notice {
  display: grid;
  gap: 1rem;
  place-content: center;
  justify-items: center;
  min-height: min(26rem, 60dvh);
  padding: 1.5rem;
  border: 2px solid var(--ink);
  border-radius: 1rem;
  background: var(--card);
  text-align: center;
}

h2 { margin: 0 0 0.5rem; font: italic 700 1.6rem / 1.2 var(--font-heading) }
p { margin: 0 }
