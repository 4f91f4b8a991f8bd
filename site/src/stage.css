.stage { position: relative; display: grid; align-items: end; overflow: hidden; background: #a5d8ee; container-type: inline-size }
.world { position: relative }
.street { display: block; width: 100%; overflow: visible; cursor: crosshair; touch-action: none; user-select: none }
.skip { position: absolute; top: 0.6rem; right: 1.5rem }
.golden-grass { stroke: #ffd21f; stroke-width: 1.6; filter: drop-shadow(0 0 1.5px #7a5200) }
.your-aim text { fill: #24503a; font: italic 19px var(--font-heading); text-anchor: middle }

.welcome {
  position: absolute;
  inset: 5cqw 1.25rem auto;
  margin: 0;
  color: #24503a;
  font: italic max(1.6cqw, 0.9rem) / 1.35 var(--font-heading);
  text-align: center;
  text-wrap: balance;
  pointer-events: none;
}

.welcome b { display: block; margin-bottom: 0.2em; font-size: 1.6em; line-height: 1.15 }

@media (max-width: 640px) {
  /* The extra sky leaves room to zoom in. */
  .stage { aspect-ratio: 1200 / 720 }
  .your-aim text { font-size: 38px }
  .welcome { top: 0.5rem; font-size: 0.8rem }
  .welcome b { font-size: 1.25em }
}

@media (max-width: 640px) and (prefers-reduced-motion: no-preference) {
  .world { transition: scale 0.5s, transform-origin 0.15s linear }
  .following { scale: 2 }
}
