.posting { display: grid; gap: 1.5rem; max-width: none; align-items: start }
.posting > footer { grid-column: 1 / -1 }

.fields {
  display: grid;
  grid-template-columns: repeat(auto-fit, minmax(8rem, 1fr));
  gap: 1rem;
  align-items: start;
}

@media (min-width: 56rem) {
  .posting { grid-template-columns: 3fr 2fr }
}
