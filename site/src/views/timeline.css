.timeline { --name-width: clamp(3.5rem, 12vw, 6.75rem); position: relative; margin-left: var(--name-width); }
.stay { position: relative; height: 1.45rem; border-top: 1px solid var(--border); }

.name, .phase { position: absolute; overflow: hidden; white-space: nowrap; text-overflow: ellipsis; }
.name { right: 100%; width: var(--name-width); font-size: 0.85rem; font-weight: 600; line-height: 1.4rem; }

.phase {
  inset-block: 3px;
  border-radius: 4px;
  font-size: 0.68rem;
  line-height: 1rem;
  text-indent: 0.4rem;
  color: #1d1a16;
  background: var(--fill);
}

.change-mark {
  position: absolute;
  top: 50%;
  width: 0.7rem;
  height: 0.7rem;
  border: 1.5px solid var(--card);
  background: var(--foreground);
  translate: -50% -50%;
  rotate: 45deg;
}

.offered .name { font-weight: 400; font-style: italic; }

.offered .phase {
  outline: 1.5px dashed var(--fill);
  outline-offset: -1.5px;
  color: var(--foreground);
  background: color-mix(in srgb, var(--fill) 18%, var(--card));
}

.marker {
  position: absolute;
  inset-block: 1.25rem 0;
  border: 2px solid var(--primary-text);
  border-radius: 4px;
  pointer-events: none;
  transition: left 0.2s linear;
}
