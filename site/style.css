@import "stet/look";

@palette { color: #2f7d3b; gray: warm }

:root {
  --ink: #2c2a33;
  --radius: 0.7rem;
  --font-heading: "Iowan Old Style", "Palatino Linotype", Palatino, Georgia, serif;
}

body { background: light-dark(#faf5e6, #1a1f18) }
main { max-width: 1240px; margin: auto; padding: 0.75rem 1.25rem 2rem }

.stage { display: block; width: 100% }

.board {
  overflow: hidden;
  border: 2px solid var(--ink);
  border-radius: 1rem;
  background: var(--card);
}
