.week { --name-width: 6.75rem; }

.hour-marks {
  position: relative;
  height: 1.2rem;
  margin-left: var(--name-width);
  font-size: 0.72rem;
  color: var(--muted-foreground);
}

.hour { inset-block: 0; padding-left: 3px; border-left: 1px solid var(--border); }

/* Painting finds the day under the pointer by dividing, so the rows must be equally tall. */
#days { display: grid; grid-auto-rows: minmax(0, 1fr); scroll-margin-top: 6rem; }

.day {
  display: grid;
  grid-template-columns: var(--name-width) minmax(0, 1fr);
  padding-block: 0.4rem;
  border-top: 1px solid var(--border);
}

.outside .track { opacity: 0.55; }
.day-name { display: flex; flex-direction: column; padding-right: 0.4rem; overflow-wrap: anywhere; }
.day-name small { font-size: 0.72rem; font-weight: 600; line-height: 1.3; }
h3 { margin: 0; font: 700 0.9rem/1.4 var(--font-sans); }
h3 span { font-weight: 400; color: var(--muted-foreground); }

@media (width < 40rem) {
  .week { --name-width: 0px; }

  /* The strip keeps to the foot of its row, so a label that comes or goes above it can't move it. */
  .day { display: flex; flex-direction: column; justify-content: flex-end; }
  .day-name { flex-flow: row wrap; align-items: baseline; column-gap: 0.6rem; }
  .hour:nth-child(even) { display: none; }
}
