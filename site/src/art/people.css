.figure, .head { stroke: var(--ink); stroke-width: 1.6; stroke-linejoin: round; stroke-linecap: round }
.shadow { fill: rgb(0 0 0 / 0.16); stroke: none }
.eye { fill: var(--ink); stroke: none }
.line { fill: none }
.thin { stroke-width: 1 }
.flat { stroke: none }
.leg { fill: none; stroke: #3d4660; stroke-width: 6 }
.portrait { width: 2.1rem; height: 2.1rem; flex: none; overflow: visible; border-radius: 50%; background: light-dark(transparent, #dfe6cf) }

.arm { transition: rotate 0.14s }
.arm.front { rotate: -18deg }
.arm.back { rotate: 18deg }
.holding .arm.front { rotate: -125deg }
.throwing .arm.front { rotate: -160deg }
.throwing .arm.back { rotate: 60deg }
.cheering .arm.front { rotate: -140deg }
.cheering .arm.back { rotate: 140deg }

@media (prefers-reduced-motion: no-preference) {
  .leg { transform-origin: 0 -22px }
  .walking .leg { animation: stride 0.14s infinite alternate }
  .walking .leg.back { animation-direction: alternate-reverse }
  .cheering .upper { animation: hop 0.25s infinite alternate }
}

@keyframes stride { from { rotate: -24deg } to { rotate: 24deg } }
@keyframes hop { to { translate: 0 -4px } }
