.night-door { touch-action: none }

.movable { cursor: grab; outline: none }
.movable.held { cursor: grabbing; filter: drop-shadow(0 6px 5px #0006) }
.movable.stuck { cursor: not-allowed }
.movable:not(.stuck):hover :global(.stock) { stroke: #fff; stroke-width: 4 }
.movable:focus-visible :global(.stock) { stroke: var(--ink); stroke-width: 4 }

.illegible :global(.lettering) { opacity: 0.4 }

.reach { fill: #ffffff24; stroke: #fffb; stroke-width: 2; stroke-dasharray: 8 8 }
.trail { fill: none; stroke: #fff8; stroke-width: 4; stroke-linecap: round; stroke-dasharray: 0 8.6 }
