.editor {
  width: min(72rem, 100vw - 1rem);
  max-width: none;
  max-height: calc(100dvh - 1rem);
  padding: 0 1rem;
  scroll-padding-block: 24vw 8rem; /* A field that gets the focus stays clear of what's pinned. */
}

.editor > * { margin: 0 }
.editor header { flex-wrap: wrap; gap: 0.4rem 0.9rem; padding-block: 0.75rem 0.5rem }
.name { display: flex; flex: 1 1 12rem; gap: 0.5rem; align-items: center }
.name input { flex: 1; width: 0 }

.editor .preview {
  position: sticky;
  top: 0;
  z-index: 1;
  display: block;
  width: 100%;
  margin-bottom: 0.5rem;
  border: 2px solid var(--ink);
  border-radius: var(--radius);
}

.editor footer {
  position: sticky;
  bottom: 0;
  z-index: 1;
  display: flex;
  flex-wrap: wrap;
  gap: 0.4rem 0.6rem;
  align-items: center;
  justify-content: end;
  padding-block: 0.6rem 0.75rem;
  background: inherit;
}

.findings { flex: 1 1 20rem; font-size: 0.9rem; font-weight: 600 }
.findings p { margin: 0 }

@media (max-width: 640px) {
  .editor { padding-inline: 0.5rem }
  .editor h2 { flex: 1; font-size: 1.2rem }
  .name { flex-basis: 100%; order: 1 }
}

/* A short window has no room to keep the picture in view too. */
@media (max-height: 560px) {
  .editor { scroll-padding-block: 0 5rem }
  .editor .preview { position: static }
}
