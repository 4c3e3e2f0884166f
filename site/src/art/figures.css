.figure { stroke: var(--ink); stroke-width: 1; stroke-linejoin: round; stroke-linecap: round }
.leg, .trouser { fill: none; stroke-width: 2 }
.spokes { stroke-width: 0.6 }
.frame { fill: none; stroke: #12808a; stroke-width: 2 }
.portrait { flex: none }

/* Whoever draws a figure sets --gait to `running` while it's on the move. */
@media (prefers-reduced-motion: no-preference) {
  .leg { transform-origin: 0 -9px; animation: step 0.3s ease-in-out -0.15s infinite alternate var(--gait, paused) }
  .leg.other { animation-direction: alternate-reverse }
  .wheel { animation: turn 0.9s linear infinite var(--gait, paused) }
}

@keyframes step { from { rotate: -28deg } to { rotate: 28deg } }
@keyframes turn { to { rotate: 360deg } }
