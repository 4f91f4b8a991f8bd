.yards { display: grid; grid-auto-flow: column; grid-auto-columns: minmax(0, 1fr); gap: 0.4rem }

.yards :global(li) {
  position: relative;
  display: block;
  margin: 0;
  padding: 0.25rem 0.4rem 0.5rem;
  border: 2px solid var(--border);
  border-radius: var(--radius);
}

/* This is the handle that a yard is dragged by. */
.yards :global(li > button) { position: absolute; top: 0.25rem; left: 0.2rem }

.yard { display: flex; flex-direction: column; gap: 0.3rem; height: 100%; font-size: 0.85rem }
.title { display: flex; align-items: center; justify-content: space-between; min-height: 2rem; padding-left: 2.1rem }
.owner { display: flex; gap: 0.3rem; align-items: center }
.owner :global(svg) { flex: none }
select { width: 100%; min-width: 0 }
.tall { display: flex; gap: 0.4rem; align-items: center; margin-top: auto; padding-top: 0.2rem; font-size: 0.8rem; font-weight: 400 }

@media (max-width: 1100px) {
  .yards { grid-auto-flow: row; grid-template-columns: repeat(auto-fit, minmax(9.5rem, 1fr)) }
}
