@import "stet/look";

@palette { color: #1f7a6d; gray: warm }

:root {
  --radius: 10px;
  --font-heading: "Iowan Old Style", Charter, Georgia, serif;
  --paper: light-dark(#faf5ec, #161412);
  --helper: light-dark(#9450bd, #c897ea);
  --over: light-dark(#d62f3a, #ff6168);
  --stripes: repeating-linear-gradient(135deg, var(--over) 0 4px, light-dark(#8f1019, #a5232b) 4px 6px);
  print-color-adjust: exact;
}

/* Each of these classes names a color, for a brick, a bar or a dot to fill itself with. */
.infant { --fill: light-dark(#f5a524, #f0ab3c); }
.toddler { --fill: light-dark(#4dbba6, #4dbba6); }
.preschool { --fill: light-dark(#7f9fe6, #7f9fe6); }
.helper { --fill: #c897ea; }
.free-for-any { --fill: light-dark(#fde2ad, #57431f); }
.free-for-older { --fill: light-dark(#e6e4e1, #383533); }
.full { --fill: light-dark(#857d75, #8f877f); }
.closed-date { --fill: repeating-linear-gradient(45deg, light-dark(#8fa6c4, #5d7494) 0 1.5px, transparent 1.5px 4px); }
.over { --fill: var(--stripes); }

html, body { background: var(--paper); }

.page {
  display: grid;
  grid-template-columns: minmax(0, 1fr);
  gap: 0.75rem;
  max-width: 96rem;
  margin-inline: auto;
  padding: 0.75rem clamp(0.5rem, 2vw, 1.5rem) 2rem;
}

.masthead { display: flex; flex-wrap: wrap; align-items: center; gap: 0.5rem 1rem; }
.masthead h1 { display: flex; align-items: center; gap: 0.5rem; margin: 0; font-size: 1.6rem; }
.masthead h1 svg { color: var(--primary-text); }

main {
  display: grid;
  grid-template-columns: minmax(0, 1fr);
  gap: 0.75rem;
  align-items: start;
}

@media screen and (width >= 68rem) {
  main { grid-template: auto 1fr / minmax(0, 1fr) 25rem; }

  .waiting-panel {
    grid-area: 1 / 2 / 3;
    position: sticky;
    top: 0.75rem;
    max-height: calc(100dvh - 1.5rem);
    overflow-y: auto;
  }
}

.panel {
  display: grid;
  grid-template-columns: minmax(0, 1fr);
  gap: 0.7rem;
  padding: 0.9rem clamp(0.7rem, 1.5vw, 1.1rem);
  border: 1px solid var(--border);
  border-radius: 14px;
  background: var(--card);
}

.panel > header { display: flex; flex-wrap: wrap; align-items: center; gap: 0.4rem; }
.panel > header h2 { margin: 0 auto 0 0; font: 700 1.4rem var(--font-heading); }

/* A tooltip may lie over a lane, and mustn't get in the way of painting it. */
[role="tooltip"] { pointer-events: none; }

/* Book's question has a line for each thing that she should read. One that wraps is indented. */
dialog.confirm:has(.primary) p {
  white-space: pre-line;
  text-indent: 1em hanging each-line;
  line-height: 1.7;
  color: var(--foreground);
}

.hint { margin: 0; font-size: 0.8rem; color: var(--muted-foreground); }
.toolbar { display: flex; flex-wrap: wrap; gap: 0.25rem; margin-left: auto; }

/* A small phone has room for these buttons' words, but not for their icons too. */
@media (width < 25rem) {
  .toolbar > button:not(.icon) { padding-inline: 0.4rem; }
  .toolbar > button:not(.icon) svg { display: none; }
}

.pair { display: grid; grid-template-columns: repeat(auto-fit, minmax(8.5rem, 1fr)); gap: 0.75rem; align-items: end; width: 100%; }
.weekdays { display: flex; flex-wrap: wrap; gap: 0.3rem 0.7rem; }
.weekdays label { gap: 0.3rem; }

.legend {
  display: flex;
  flex-wrap: wrap;
  gap: 0.2rem 0.9rem;
  margin: 0;
  padding: 0;
  font-size: 0.75rem;
  color: var(--muted-foreground);
}

.legend li { display: flex; align-items: center; gap: 0.35rem; margin: 0; }
.swatch { width: 1rem; height: 0.55rem; border-radius: 2px; background: var(--fill); }

.welcome { display: flex; flex-wrap: wrap; align-items: center; gap: 0.3rem 0.75rem; font-size: 0.9rem; }
.welcome p { margin: 0; }
.welcome button { border: 1px solid var(--primary-text); color: var(--primary-text); background: var(--card); }
