.party { outline: none }

.ticket {
  display: grid;
  gap: 0.25rem;
  justify-items: center;
  padding: 1.25rem 1rem;
  border-radius: var(--radius);
  background: var(--primary-tint);
  text-align: center;
}

.ticket h2 { font-size: 1.75rem }
.ticket.saving { background: var(--saved-tint) }
.ticket.seated { background: var(--primary); color: var(--primary-foreground) }
.tick { width: 2rem; height: 2rem }

dl {
  display: grid;
  grid-template-columns: 1fr 1fr;
  width: 100%;
  margin-top: 0.75rem;
  padding-top: 1rem;
  border-top: 2px dashed var(--card);
}

dl > div { display: block; grid-column: auto }
dt { font-size: 0.875rem }
dd { margin: 0; font: 700 1.5rem var(--font-heading) }
.buttons > * { flex: auto }
.note { color: var(--muted-foreground); overflow-wrap: anywhere }
.note > q { flex-basis: 100% }
