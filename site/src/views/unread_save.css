/* It sticks, since a reload can bring the page back scrolled. */
.unread-save {
  position: sticky;
  top: 0;
  z-index: 1;
  display: flex;
  align-items: center;
  justify-content: center;
  gap: 16px;
  padding: 6px 12px;
  border-bottom: 2px solid var(--ink);
  color: var(--ink);
  background: var(--sticky);
}

p { margin: 0; font-weight: 600 }
button { flex: none; border: 1px solid var(--ink); background: var(--paper) }
