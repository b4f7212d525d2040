#closure-list { width: 100%; }
ul { margin: 0; padding: 0; list-style: none; }
.closure { display: flex; align-items: center; gap: 0.5rem; margin: 0; padding-block: 0.25rem; border-top: 1px solid var(--border); }
.closure span { flex: 1; }
.closure button { flex: none; }
