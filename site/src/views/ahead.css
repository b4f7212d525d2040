.events { margin: 0; padding: 0; list-style: none; }
.event { display: flex; gap: 0.75rem; margin: 0; padding-block: 0.55rem; border-top: 1px solid var(--border); }

.sign {
  flex: none;
  display: grid;
  place-items: center;
  width: 2.1rem;
  height: 2.1rem;
  border-radius: 50%;
  color: var(--muted-foreground);
  background: var(--muted);
}

.opens .sign { color: var(--primary-foreground); background: var(--primary); }
h3 { display: flex; flex-wrap: wrap; align-items: baseline; column-gap: 0.6rem; margin: 0; font-size: 0.95rem; }
h3 button { font-size: 0.85rem; font-weight: 400; }
.event p { margin: 0.1rem 0 0; font-size: 0.83rem; color: var(--muted-foreground); }
.event .new-hours { color: var(--foreground); }
.badge { margin: 0.3rem 0.3rem 0 0; }
