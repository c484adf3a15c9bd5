.magnets-left { display: flex; align-items: center; gap: 1px; font-weight: 600; white-space: nowrap }
.magnets-left svg { width: 24px; transition: opacity 0.3s }
.magnets-left span { margin-left: 5px }
.spent { opacity: 0.2; filter: grayscale(1) }

/* There's room for the longest advice, so that the buttons don't jump about. */
.advice { min-height: 3lh; font-size: 0.875rem }

.night-buttons { container-type: inline-size }
.night-buttons .primary { margin-left: auto }

/* Without their icons, the three buttons stay in one row on a phone. */
@container (max-width: 370px) {
  .night-buttons button { flex: auto; padding-inline: 4px }
  .night-buttons :global(svg) { display: none }
}
