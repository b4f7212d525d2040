/* The height depends only on the license, so that the rows don't move under a stroke. */
.places {
  --height: max(63px, var(--most-allowed) * 5px);
  --brick: calc(var(--height) / var(--rows));
  position: relative;
  height: calc(var(--height) + 3px);
}

.closed-date { display: grid; place-items: center; border-radius: 6px; background: var(--fill); }
.closed-date span { padding: 0.1rem 0.7rem; border-radius: 1rem; font-size: 0.85rem; font-weight: 600; background: var(--card); }

.stretch {
  inset-block: 0;
  display: flex;
  flex-direction: column-reverse;
}

.stretch:hover, .stretch:focus-visible { z-index: 1; border-radius: 2px; outline: 2px solid var(--ring); }

/* This line is the limit on all children, which steps up while the helper is in. */
.stretch::after {
  content: "";
  position: absolute;
  inset: auto 0 calc(var(--limit) * var(--brick));
  border-top: 2px solid var(--limit-color);
}

.stretch, .line { --limit-color: var(--muted-foreground); }
.helped { --limit-color: var(--helper); }

/* One element stands for a row of bricks, and the mask cuts it into quarter hours. */
.brick {
  flex: none;
  height: calc(var(--brick) - 1.5px);
  margin-top: 1.5px;
  background: var(--fill);
  mask: linear-gradient(to left, transparent 1.5px, black 1.5px) 0 0 / calc(100% / var(--quarters));
  transition: background-color 0.25s;
}

.line { width: 1rem; border-top: 2px solid var(--limit-color); }
