.scrapbook { columns: 280px; column-gap: 24px }

section { padding: 10px 0; border-top: 1px solid #d5e2f0; break-inside: avoid }
h3 { display: flex; align-items: center; gap: 10px; margin: 0; font: 700 1rem var(--font-comic) }
svg { width: 42px }

section p { margin: 5px 5px 0 0; font-size: 0.85rem }
.missing { display: inline-block }
.missing mark { border: 1px dashed #0004; color: var(--muted-foreground); background: none }
