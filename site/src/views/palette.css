.people { display: flex; flex-wrap: wrap; gap: 0.3rem; }
.people button { max-width: 100%; border-radius: 1rem; }
.person[aria-pressed="true"] { border-color: var(--primary-text); background: var(--selected); box-shadow: 0 0 0 1px var(--primary-text); }
.dot { flex: none; width: 0.65rem; height: 0.65rem; border: 2px solid var(--fill); border-radius: 50%; background: var(--fill); }
.away { color: var(--muted-foreground); }
.away .dot { background: none; }

.details {
  display: flex;
  flex-wrap: wrap;
  align-items: center;
  gap: 0.2rem;
  min-height: 2rem;
  margin: 0;
  padding: 0.2rem 0.3rem 0.2rem 0.7rem;
  border-radius: 8px;
  font-size: 0.85rem;
  background: var(--selected);
}

.details p { flex: 1 1 16rem; margin: 0; overflow-wrap: anywhere; }
