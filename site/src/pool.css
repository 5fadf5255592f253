.pool {
  margin: 0;
  padding: 0;
  overflow: hidden;
  list-style: none;
  border: 4px solid var(--water-deep);
  border-radius: calc(var(--radius) * 1.5);
  background: linear-gradient(90deg, var(--water), var(--water-deep));
}

.lane {
  position: relative;
  display: grid;
  grid-template-columns: 2.25rem 6.25rem minmax(0, 1fr);
  gap: 0.5rem 0.75rem;
  align-items: center;
  min-height: 4.5rem;
  margin: 0;
  padding: 1rem 0.75rem 1rem 0;
  break-inside: avoid;
}

/* The rope between two lanes. */
.lane + .lane::before {
  content: "";
  position: absolute;
  inset: -3px 0 auto;
  height: 6px;
  background: linear-gradient(90deg, #e5484d 12%, var(--rope) 0 88%, #e5484d 0);
  mask: radial-gradient(closest-side, black 85%, transparent) 0 0 / 10px 6px;
}

.lane-number {
  padding-block: 0.5rem;
  border-radius: 0 0.5rem 0.5rem 0;
  font-size: 1.2rem;
  font-weight: 700;
  text-align: center;
  color: var(--primary-foreground);
  background: var(--primary);
}

.lane-facts { display: grid; gap: 0.1rem; justify-items: start; font-variant-numeric: tabular-nums }
.free-lane { grid-column: 2 / -1; display: flex; gap: 0.5rem; align-items: center; opacity: 0.75 }
.swimmers { display: flex; flex-wrap: wrap; gap: 0.4rem; margin: 0; padding: 0; list-style: none }

.swimmer {
  display: grid;
  align-content: start;
  max-width: 100%;
  margin: 0;
  padding: 0.35rem 0.75rem 0.35rem 0.6rem;
  border-inline-start: 0.6rem solid var(--workout);
  border-radius: 1.5rem 0.6rem 0.6rem 1.5rem;
  line-height: 1.25;
  overflow-wrap: anywhere;
  background: var(--card);
  box-shadow: 0 1px 2px #0003;
}

.swimmer b { font-weight: 600 }
.swimmer .wants { font-style: italic }
.swimmer.marked { color: #3b2f00; background: #fde047 }
.swimmer.marked small { color: inherit }

@media screen and (width < 40rem) {
  .lane { grid-template-columns: 2.25rem minmax(0, 1fr) }
  .lane-facts { display: flex; gap: 0.6rem; align-items: baseline }
  .swimmers { grid-column: 1 / -1; padding-inline-start: 0.75rem }
}

@media print {
  .pool { print-color-adjust: exact }
}
