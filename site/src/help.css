.help { width: min(50rem, 100vw - 1.5rem); max-width: none }
.parts { display: flex; gap: 2rem; align-items: start }
.parts > div { flex: 1 }
.parts :global(dl) { flex: 0 0 14rem; font-size: 0.85rem }
p, ol { margin: 0.7rem 0 0 }
li + li { margin-top: 0.5rem }
