/* This stays in sight while any day of the week is painted. */
.set-picker {
  position: sticky;
  z-index: 2;
  top: 0;
  display: flex;
  flex-wrap: wrap;
  align-items: center;
  gap: 0.2rem 0.5rem;
  margin-bottom: 0.3rem;
  padding-block: 0.25rem;
  font-size: 0.85rem;
  background: var(--card);
}

p, label { margin: 0; font-size: inherit; font-weight: 400; }
select { width: auto; max-width: 100%; font-weight: 600; }
