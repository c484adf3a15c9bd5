.drawer { display: flex; flex-wrap: wrap; grid-area: drawer; align-self: start; gap: 8px }
.drawer button { border: 1px solid #8888; color: var(--on-wall); background: #8882 }
.drawer button:enabled:hover { background: #8885 }

.keepsake { width: min(760px, 100vw - 16px); max-width: none; background: var(--paper) }

header { display: flex; align-items: center; justify-content: space-between }
h2 { margin: 0; font: 700 1.3rem var(--font-comic) }

.house-rules { display: grid; gap: 12px; padding-left: 20px; font-size: 1rem }
