.finale { grid-area: fridge; align-self: start }
.finale h2 { font-size: 1.6rem }

.picture { display: grid; overflow: hidden; border: 3px solid var(--ink); border-radius: 4px; animation: pop 0.8s ease-out }
.story { padding: 6px 4px; font: 1.15rem / 1.5 var(--font-comic) }

dl { display: grid; grid-template-columns: auto 1fr; gap: 6px 16px; margin: 0 }
dt { color: var(--muted-foreground) }
dd { margin: 0 }
