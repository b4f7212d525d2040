.lane {
  position: relative;
  height: 1.5rem;
  margin-top: 5px;
  border-radius: 6px;
  background: linear-gradient(to left, var(--border) 1px, transparent 1px) 0 0 / calc(100% / var(--hours)), var(--muted);
  box-shadow: inset 0 0 0 1px var(--border);
  font-size: 0.75rem;
  cursor: crosshair;
  touch-action: pan-y;
  user-select: none;
}

.lane:hover { box-shadow: inset 0 0 0 1px var(--ring); }
.prompt, .visit, .other-visit, .clash { pointer-events: none; }
.prompt { position: absolute; inset: 0; display: grid; place-items: center; overflow: hidden; color: var(--muted-foreground); }

.visit, .other-visit {
  inset-block: 0;
  display: flex;
  align-items: center;
  justify-content: safe center;
  overflow: hidden;
  border-radius: 6px;
  white-space: nowrap;
  border: solid var(--fill);
  border-width: 2px 7px;
  background: color-mix(in srgb, var(--fill) 45%, var(--card));
}

.uncounted {
  border: 2px dashed var(--fill);
  background: color-mix(in srgb, var(--fill) 15%, var(--card));
}

.clash { bottom: 0; height: 100%; border-radius: 4px; background: var(--stripes) bottom / 100% 5px no-repeat, color-mix(in srgb, var(--over) 30%, transparent); }

.other-visit span { overflow: hidden; text-overflow: ellipsis; }
.split-lane { height: 3rem; }
.split-lane .visit { bottom: 50%; }
.split-lane .other-visit, .split-lane .prompt { top: 50%; }

@media (pointer: coarse) { .lane:not(.split-lane) { height: 2.1rem; } }
@media (width < 40rem) { .visit { border-inline-width: 2px; } }
@media print { .prompt { display: none; } }
