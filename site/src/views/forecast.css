.forecast { display: grid; gap: 2px; padding: 0; list-style: none }
.forecast li { display: grid; grid-template-columns: 32px 1fr; align-items: center; gap: 6px; min-height: 30px }
.forecast li > span { grid-column: 2 }
.mixed-up .target { color: #b3261e; font-weight: 700 }
.unread { color: var(--muted-foreground) }
