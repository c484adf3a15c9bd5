details { padding: 0; border: 0; border-top: 1px solid #d5e2f0 }
details p { padding: 0 0 8px 24px; font-size: 0.875rem }

summary { display: flex; align-items: center; gap: 8px; padding: 2px 0; font-weight: 400; cursor: pointer }
summary::before, summary::after { display: none }
small { margin-left: auto; color: var(--muted-foreground); text-decoration: underline dotted }

.met summary, .met small { color: #23793c; font-weight: 700; text-decoration: none }
