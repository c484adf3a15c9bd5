.day-door :global(.pinned > *) { animation: pop 0.5s ease-out }

.clutter { flex: 1 1 200px; font-size: 0.875rem }
