.listings { display: grid; gap: 0.75rem; padding: 0; list-style: none }

.listing {
  position: relative;
  display: grid;
  grid-template-columns: 3.5rem minmax(0, 1fr) 11rem;
  gap: 1rem;
  align-items: center;
  margin: 0;
  padding: 1rem;
}

.listing:hover { border-color: var(--primary) }
.listing a { color: inherit; text-decoration: none }
.listing a::after { content: ""; position: absolute; inset: 0 }
.listing.canceled a { text-decoration: line-through }

time { display: grid; line-height: 1.2; text-align: center; color: var(--muted-foreground) }
time b { font-size: 1.8rem; color: var(--primary-text) }

.about { --gap: 0.4rem; display: grid; gap: 0.35rem }
.occupancy { display: grid; gap: 0.25rem; text-align: center }
.small-pool { border-radius: 0.5rem; background: linear-gradient(90deg, var(--water), var(--water-deep)) }
.small-pool > div { display: flex; justify-content: space-evenly; padding: 4px }
.small-pool > div + div { border-top: 1px dashed var(--rope) }
.small-pool i { width: 9px; height: 9px; border-radius: 50%; background: var(--workout, var(--card)) }

@media (width < 40rem) {
  .listing { grid-template-columns: 3rem minmax(0, 1fr); align-items: start }
  .occupancy { grid-column: 2; text-align: start }
}
