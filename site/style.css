@import "stet/look";

@palette { color: #2f7d3b; gray: warm }

:root {
  --ink: #2c2a33;
  --background: light-dark(#faf5e6, #1a1f18);
  --font-size: 1rem;
  --radius: 0.7rem;
  --font-heading: "Iowan Old Style", "Palatino Linotype", Palatino, Georgia, serif;
}

/* The street is as wide as it can be while the controls still fit in the window. */
main { max-width: clamp(1140px, (100dvh - 18rem) * 2.69, 1700px); margin: auto; padding: 0.75rem 1.25rem }


.board {
  position: relative;
  overflow: hidden;
  border: 2px solid var(--ink);
  border-radius: 1rem;
  background: var(--card);
}

main > header { display: flex; flex-wrap: wrap; gap: 0.25rem 1.25rem; align-items: center; margin-bottom: 0.6rem }
hgroup { display: flex; flex: 1; flex-wrap: wrap; gap: 0 1rem; align-items: baseline; min-width: min-content }
h1 { margin: 0; color: var(--primary-text); font-size: 1.7rem; font-style: italic; white-space: nowrap }
hgroup h2 { margin: 0; font-size: 1.15rem; white-space: nowrap }

/* A name that a player chose keeps its spaces, and may have none to wrap at. */
.made-name { white-space: pre-wrap; overflow-wrap: anywhere }
h2.made-name { font-size: 1rem; line-height: 1.1 }

.homecomings { display: flex; gap: 0.2rem; align-items: center; margin: 0; font-size: 0.85rem }
.homecomings span { display: flex; color: var(--muted-foreground); opacity: 0.45 }
.homecomings span:first-of-type { margin-left: 0.3rem }
.homecomings .used { color: var(--destructive); opacity: 1 }

.news { min-height: 1.5em; margin: 0.65rem 0; text-align: center }
.vegetable-icon { width: 4.2rem; height: 2rem }
nav { display: flex; gap: 0.25rem }

dialog.confirm h2 { margin-bottom: 1rem; overflow-wrap: anywhere }
dialog > header { display: flex; gap: 0.9rem; align-items: center }
dialog h2 { margin: 0; font: italic 700 1.5rem var(--font-heading) }

/* In their usual corner, they'd cover Throw, or Save and play. */
.toasts { --toasts-inset: 8.5rem 1rem auto auto }

@media (max-width: 720px) {
  main > header { justify-content: space-between; gap: 0.25rem }
  hgroup { flex-basis: 100%; gap: 0 0.6rem; justify-content: space-between }
  h1 { font-size: 1.2rem }
  hgroup h2 { font-size: 0.85rem }
}

@media (max-width: 640px) {
  main { padding: 0.5rem }
  .news { min-height: 3em; margin: 0.45rem 0; font-size: 0.85rem }
}

@media (max-width: 380px) {
  .homecomings span { display: none }
}
