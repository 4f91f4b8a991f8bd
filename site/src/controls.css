.controls { display: flex; flex-wrap: wrap; gap: 0.6rem 1.25rem; align-items: center }

.basket {
  display: flex;
  gap: 0.3rem;
  align-items: center;
  min-width: 20.5rem;
  min-height: 4.4rem;
  padding: 0.35rem 0.6rem;
  border: 2px solid #a9763f;
  border-radius: 0.4rem 0.4rem 1.2rem 1.2rem;
  background: repeating-conic-gradient(#ecd09b 0 25%, #e3c185 0 50%) 0 0 / 22px 12px;
  color: var(--ink);
}

.basket p { margin: auto }

.basket button {
  position: relative;
  display: grid;
  gap: 0;
  justify-items: center;
  width: 4.55rem;
  padding: 0.1rem;
  border: 2px solid transparent;
  border-radius: 0.6rem;
  color: inherit;
  font-size: 0.8rem;
  line-height: 1.3;
}

.basket button[aria-pressed="true"] { border-color: #2f7d3b; background: #fffdf3; font-weight: 600 }

/* A made street can have five, which take no more room than four. */
.basket:has(button:nth-of-type(5)) button { width: 3.55rem }
.basket:has(button:nth-of-type(5)) :global(svg) { width: 100% }

label { flex: 1 1 8rem; gap: 0.1rem; font-size: 0.85rem; font-weight: 400 }
label b { font-variant-numeric: tabular-nums }
input { width: 100% }
.throw { min-width: 7.5rem; min-height: 3rem; font-size: 1.15rem }
.extras { display: flex }

@media (max-width: 1100px) {
  .extras { flex-basis: 100%; justify-content: center }
}

@media (max-width: 640px) {
  .controls { display: grid; grid-template-columns: repeat(8, minmax(0, 1fr)); gap: 0.4rem 0.6rem }
  label { grid-row: 1; grid-column: span 4 }
  .basket { grid-column: span 6; gap: 0; min-width: 0; padding-inline: 0.3rem }
  .basket button { flex: 0 1 4.55rem; min-width: 0; padding-inline: 0 }
  .basket :global(svg) { width: 100% }
  .throw { grid-column: span 2; align-self: stretch; min-width: 0; padding: 0 }
  .extras { grid-column: 1 / -1 }
}
