/* The side panel, with the toy box and the floor's size. */
.panel {
  display: grid;
  gap: 1rem;
  padding: 1rem;
  border: 1px solid var(--border);
  border-radius: 14px;
  background: var(--card);
}
.panel section { display: grid; gap: 0.45rem }
.panel header { display: flex; align-items: baseline; justify-content: space-between }
.panel h2 { font-size: 1rem }
.panel .segmented { display: flex; width: 100% }
.panel .segmented button { flex: 1 }

.kinds { margin: 0; padding: 0; list-style: none }
.kinds li { display: flex; align-items: center; gap: 0.6rem; margin: 0; padding: 0.2rem 0 }
.kinds li + li { border-top: 1px solid color-mix(in srgb, var(--border) 55%, transparent) }
.kinds .name { flex: 1; display: grid; min-width: 0; line-height: 1.25 }
.kinds .name > span::first-letter { text-transform: uppercase }
.kinds small { color: var(--muted-foreground); font-size: 0.75rem }
.kinds .all-used .used { color: var(--primary-text); font-weight: 600 }

.sample { flex: none; width: 3.75rem; height: 1.875rem }

.stepper { display: flex; align-items: center }
.stepper input { width: 2.75rem; min-width: 0; padding-inline: 0; text-align: center; font-weight: 600 }
.stepper button { width: 1.9rem; min-width: 0; padding: 0 }

.floor-size { display: grid; grid-template-columns: 1fr 1fr; gap: 0.75rem; align-items: start }
.floor-size input { width: 100%; min-width: 0 }
