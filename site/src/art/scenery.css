.cloud { fill: white; opacity: 0.85 }

/* The houses are washed out, so that nobody takes them for obstacles. */
.wall { fill: color-mix(in srgb, currentColor 14%, #fbf6e6) }
.roof { fill: color-mix(in srgb, currentColor 38%, #e4ebdc) }
.window { fill: #fffef6 }
.shrub { fill: #a3cc86 }
.picket { fill: #f3f4e2; stroke: #a9bd93; stroke-width: 1.2 }

.solid { stroke: var(--ink); stroke-width: 1.6; stroke-linejoin: round }
.turf { stroke: #5c9a39; stroke-width: 3; stroke-dasharray: 9 26 4 31; stroke-linecap: round }
.mortar { stroke: #e8bfa0; stroke-dasharray: 1.5 11 }
.planks { stroke: #9c6a3c; stroke-width: 1.2 }
.leaves { fill: none; stroke: #2f7436; stroke-width: 2; stroke-linecap: round }

@media (prefers-reduced-motion: no-preference) {
  .cloud { animation: drift 40s ease-in-out infinite alternate }
}

@keyframes drift { to { translate: 90px 0 } }
