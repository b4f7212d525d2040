.family { flex: 1; display: grid; grid-template-columns: minmax(0, 1fr); gap: 0.35rem; min-width: 0; padding-block: 0.35rem; font-size: 0.83rem; overflow-wrap: anywhere; }
.family header { display: flex; flex-wrap: wrap; align-items: center; }
.family header small { margin: 0 auto 0 0.6rem; color: var(--muted-foreground); }
h3 { margin: 0; font-size: 1.15rem; }
p { margin: 0; line-height: 1.4; }
.picked h3 { color: var(--primary-text); text-decoration: underline; text-underline-offset: 4px; }
.dot { display: inline-block; width: 0.6rem; height: 0.6rem; margin-right: 0.3rem; border-radius: 50%; background: var(--fill); }

.outside-hours {
  display: flex;
  gap: 0.4rem;
  padding: 0.45rem 0.6rem;
  border: 1px solid var(--warning);
  border-radius: 8px;
  font-weight: 600;
  color: var(--warning);
  background: var(--warning-soft);
}

.outside-hours svg { flex: none; margin-top: 0.15em; }

.offer, .suggestion, .move-up {
  display: grid;
  grid-template-columns: minmax(0, 1fr) auto;
  align-items: center;
  gap: 0.2rem 0.4rem;
  padding: 0.45rem 0.6rem;
  border-radius: 8px;
}

.offer { background: var(--success-soft); }
.offer button { border: 1px solid var(--success); color: var(--success); background: var(--card); }
.offer small { display: block; font-size: 0.72rem; line-height: 1.2; color: var(--muted-foreground); }
.offer strong { font-size: 1.05rem; color: var(--success); }
.unplaced { background: var(--warning-soft); }
.unplaced strong { color: var(--warning); }
.reason { grid-column: 1 / -1; font-size: 0.78rem; }
.suggestion, .move-up { padding-block: 0.25rem; background: var(--muted); }
.move-up { margin: -0.2rem 0 0 0.75rem; }
.suggestion button, .move-up button { border: 1px solid var(--border); background: var(--card); }
