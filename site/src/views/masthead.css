h1 { max-width: 440px; margin: 0 }
svg { display: block }
p { margin: 2px 4px 0; font: 1rem var(--font-comic) }
.twist { margin-top: 6px; font: 0.875rem / 1.35 var(--font-sans) }
