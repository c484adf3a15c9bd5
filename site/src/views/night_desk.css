.magnets-left { display: flex; align-items: center; gap: 1px; font-weight: 600; white-space: nowrap }
.magnets-left svg { width: 24px; transition: opacity 0.3s }
.magnets-left span { margin-left: 5px }
.spent { opacity: 0.2; filter: grayscale(1) }
