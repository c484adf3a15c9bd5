.weeks { display: grid; gap: 10px; padding: 0; list-style: none }

button {
  display: flex;
  flex-wrap: wrap;
  align-items: baseline;
  justify-content: space-between;
  gap: 2px 12px;
  width: 100%;
  padding: 10px 14px;
  border: 2px solid #d5e2f0;
  border-radius: 6px;
  text-align: start;
  white-space: normal;
}

button:hover { background: #8882 }
button[aria-current="true"] { border-color: var(--ink); background: #fff6d6 }

b { font: 700 1.05rem var(--font-comic) }
.how-far { color: var(--muted-foreground); font-size: 0.875rem }
.sentence { flex-basis: 100% }

.record { display: flex; flex-wrap: wrap; align-items: baseline; gap: 4px 6px; color: var(--muted-foreground); font-size: 0.875rem }
.record strong { margin-right: 4px; color: #23793c }
