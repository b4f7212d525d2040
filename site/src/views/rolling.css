.legend { margin-top: 0.25rem; }
.roll { min-width: 7.6rem; }
.pins { position: relative; height: 1.5rem; }

.pin {
  position: absolute;
  display: grid;
  place-items: center;
  width: 1.4rem;
  height: 1.4rem;
  min-height: 0;
  padding: 0;
  border-radius: 50%;
  translate: -50%;
  color: var(--primary-text);
}

.pin:hover { background: var(--selected); }
.weeks { position: relative; display: flex; }
.weeks:has(:focus-visible) { outline: 2px solid var(--ring); outline-offset: 4px; }

.week-column { flex: 1; display: grid; gap: 1px; margin-inline: 0.5px; border-radius: 2px; }
.week-column i { height: 6px; border-radius: 1px; background: var(--fill, none); transition: background-color 0.25s; }
.shown { z-index: 1; outline: 2.5px solid var(--primary-text); }

input {
  position: absolute;
  z-index: 2;
  inset: 0;
  width: 100%;
  height: 100%;
  margin: 0;
  opacity: 0;
  cursor: ew-resize;
}

.months { position: relative; height: 1.25rem; overflow: hidden; font-size: 0.72rem; color: var(--muted-foreground); }
.months span { position: absolute; padding: 3px 0 0 3px; border-left: 1px solid var(--border); }

@media (width < 40rem) {
  h2 { width: 100%; }
  .months span:nth-child(even) { display: none; }
}
