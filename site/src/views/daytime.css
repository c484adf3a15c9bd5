.day-door :global(.pinned > *) { animation: pop 0.5s ease-out }

/* Words aren't yet in their boxes while their sheets pop into view, so the thread waits. */
.day-door :global(.threads) { animation: wait 0.5s step-end }
@keyframes wait { from { clip-path: circle(0) } }

.clutter { flex: 1 1 200px; font-size: 0.875rem }
