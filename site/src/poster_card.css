.posters {
  display: grid;
  grid-template-columns: repeat(auto-fill, minmax(min(21rem, 100%), 1fr));
  gap: 1rem;
  padding: 0;
  list-style: none;
}

.poster {
  position: relative;
  display: grid;
  grid-template: auto 1fr auto / auto minmax(0, 1fr);
  gap: 0.875rem;
  margin: 0;
  overflow-wrap: anywhere;
}

.poster:hover { border-color: var(--primary) }
h3 { margin-bottom: 0.25rem; font: 700 1.2rem/1.25 var(--font-heading) }
h3 a { color: inherit; text-decoration: none }
.canceled h3 { text-decoration: line-through; color: var(--muted-foreground) }

/* This makes the whole card a link. */
h3 a::after { content: ""; position: absolute; inset: 0 }

.detail { display: flex; gap: 0.375rem; align-items: center; font-size: 0.875rem; color: var(--muted-foreground) }

.blurb {
  grid-column: 1 / -1;
  align-self: start;
  display: -webkit-box;
  -webkit-box-orient: vertical;
  -webkit-line-clamp: 2;
  overflow: hidden;
  font-size: 0.9375rem;
}

.foot { grid-column: 1 / -1; display: grid; gap: 0.625rem }
.availability { margin-inline-end: auto; font-size: 0.875rem; font-weight: 600 }

.standing { display: grid; padding: 0.5rem 0.75rem; border-radius: var(--radius); background: var(--muted); font-size: 0.875rem }
.standing.seated { background: var(--primary-tint); color: var(--primary-text) }
.standing.saving { background: var(--saved-tint); color: var(--saved-text) }

.date-tile {
  display: grid;
  flex: none;
  align-self: start;
  width: 3.5rem;
  overflow: hidden;
  border: 1px solid var(--border);
  border-radius: var(--radius);
  background: var(--card);
  text-align: center;
}

.date-tile span {
  background: var(--primary);
  color: var(--primary-foreground);
  font-size: 0.75rem;
  font-weight: 600;
  letter-spacing: 0.06em;
  line-height: 1.75;
  text-transform: uppercase;
}

.date-tile b { font: 700 1.5rem/1.6 var(--font-heading) }

.seat-bar { display: flex; height: 0.5rem; overflow: hidden; border-radius: 1rem; background: var(--border) }
.taken { background: var(--primary) }
.saved { background: var(--saved) }
