.stage { position: relative; overflow: hidden; container-type: inline-size }
.world { position: relative }
.street { display: block; width: 100%; cursor: crosshair; touch-action: none; user-select: none }
.skip { position: absolute; top: 0.6rem; right: 1.5rem }
