.week-grid {
  display: grid;
  grid-template-columns: auto minmax(0, 1fr);
  gap: 0.25rem 0.5rem;
  font-size: 0.75rem;
  color: var(--muted-foreground);
  user-select: none;
}

.hour-names { grid-column: 2; display: grid; grid-template-columns: repeat(8, minmax(0, 1fr)) }
.day-names { display: grid; grid-template-rows: repeat(7, 1fr); align-items: center }

.surface {
  position: relative;
  display: grid;
  grid-template: repeat(7, 2.25rem) / repeat(24, minmax(0, 1fr));
  cursor: crosshair;
  touch-action: none;
}

.day {
  position: relative;
  grid-column: 1 / -1;
  margin-block: 2px;
  border-radius: 4px;
  overflow: hidden;
}

/* The lines between hours. */
.day::after {
  content: "";
  position: absolute;
  inset: 0;
  background: linear-gradient(to left, var(--card) 1.5px, transparent 0) 0 0 / calc(100% / 24) 100%;
  opacity: 0.7;
}

.outline {
  position: absolute;
  inset: 0;
  border: 2px solid var(--foreground);
  border-radius: 4px;
  pointer-events: none;
}

.keys { display: none; grid-column: 2 }
.surface:focus-visible + .keys { display: block }
