.stage { position: relative; overflow: hidden; container-type: inline-size }
.world { position: relative }
.street { display: block; width: 100%; cursor: crosshair; touch-action: none; user-select: none }
.skip { position: absolute; top: 0.6rem; right: 1.5rem }
.golden-grass { stroke: #ffd21f; stroke-width: 1.6; filter: drop-shadow(0 0 1.5px #7a5200) }

.welcome { fill: #24503a; font: italic 19px var(--font-heading); text-anchor: middle }
.motto { font-size: 31px; font-weight: 700 }
