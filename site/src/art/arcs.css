path { fill: none; stroke-linecap: round; stroke-linejoin: round }
.trail { stroke-width: 3; opacity: 0.55 }
.dots { stroke: currentColor; stroke-width: 4.5; stroke-dasharray: 0 11 }
.pin { fill: currentColor; stroke: white; stroke-width: 2 }

.aim-arrow path { stroke: white; stroke-width: 5; opacity: 0.85 }
.knob { fill: #2f7d3b; stroke: white; stroke-width: 3; cursor: grab }
.halo { opacity: 0.2; stroke: none }

@media (prefers-reduced-motion: no-preference) {
  .halo { animation: beckon 1.1s ease-in-out infinite alternate }
}

@keyframes beckon { from { scale: 0.7 } }

@media (max-width: 640px) {
  .trail { stroke-width: 5 }
  .dots { stroke-width: 8; stroke-dasharray: 0 17 }
  .pin { stroke: currentColor; stroke-width: 7 }
  .knob circle { transform: scale(1.9) }
}
