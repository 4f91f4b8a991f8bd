.plates { display: flex; margin: 0; padding: 0; list-style: none }

li {
  display: flex;
  flex: 1 1 0;
  gap: 0.5rem;
  align-items: center;
  justify-content: center;
  min-width: 0;
  margin: 0;
  padding: 0.4rem 0.25rem;
  border-top: 4px solid;
  font-size: 0.85rem;
  line-height: 1.3;
}

li + li { box-shadow: -1px 0 var(--border) }
.habit { margin-left: 0.4em; font-size: 0.75rem; color: var(--muted-foreground); white-space: nowrap }
.note { display: block; color: var(--muted-foreground) }
.wanting { color: var(--primary-text); font-weight: 600 }
.watchful { color: var(--destructive); font-weight: 600 }

@media (max-width: 1150px) {
  .habit { display: block; margin: 0 }
}

@media (max-width: 900px) {
  li { flex-direction: column; gap: 0.1rem; justify-content: start; padding-inline: 0.1rem; font-size: 0.75rem; text-align: center }
  .habit { font-size: 0.68rem; white-space: normal }
}

@media (max-width: 640px) {
  li { font-size: 0.68rem; line-height: 1.2 }
  li :global(svg) { width: 1.6rem; height: 1.6rem }
}
