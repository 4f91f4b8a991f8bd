.verdict {
  position: absolute;
  inset: 1.1rem 1rem auto;
  display: grid;
  gap: 0.7rem;
  width: fit-content;
  margin: auto;
  padding: 1rem 1.75rem;
  border: 2px solid var(--ink);
  border-radius: 1rem;
  background: var(--card);
  box-shadow: 0 6px 0 rgb(0 0 0 / 0.15);
  text-align: center;
  outline: none;
}

h2 { margin: 0; font: italic 700 1.6rem / 1.2 var(--font-heading) }
p { margin: 0 }
ul { display: flex; gap: 1.25rem; justify-content: center; margin: 0; padding: 0; list-style: none }
li { display: grid; gap: 0.15rem; justify-items: center; align-content: start; margin: 0; color: var(--muted-foreground); font-size: 0.85rem }
li :global(svg) { width: 2.2rem; height: 2.2rem; stroke-width: 1.3 }
.earned { color: inherit }
.earned :global(svg) { fill: #ffcb3d; stroke: #a86f00 }
footer { display: flex; flex-wrap: wrap; gap: 0.6rem; justify-content: center }

.confetti { position: absolute; inset: 0; overflow: hidden; pointer-events: none }
.confetti i { position: absolute; top: -1rem; width: 0.5rem; height: 0.8rem; border-radius: 2px }

@media (prefers-reduced-motion: no-preference) {
  .verdict { animation: arrive 0.3s ease-out }
  .confetti i { animation: flutter 2.2s ease-in }
  .confetti i:nth-child(odd) { animation-duration: 2.9s }
}

@keyframes arrive { from { opacity: 0; translate: 0 -1rem } }
@keyframes flutter { to { top: 100%; transform: rotate3d(1, 1, 1, 900deg) } }

@media (max-width: 900px) {
  .verdict { top: 0.5rem; gap: 0.4rem; padding: 0.6rem 0.9rem }
  h2 { font-size: 1.25rem }
  p, li { font-size: 0.75rem }
  ul { gap: 0.7rem }
  li :global(svg) { width: 1.6rem; height: 1.6rem }
}
