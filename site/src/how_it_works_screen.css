.explainer { display: grid; gap: 2.5rem; align-items: start }
.promises { display: grid; gap: 1.75rem; padding: 1rem 0 0 }
.promises > li { display: grid; grid-template-columns: auto 1fr; gap: 0.25rem 1rem; margin: 0 }
.promises p { color: var(--muted-foreground) }
.caption { min-height: 2lh; font-size: 1.0625rem }

.mark {
  grid-row: span 2;
  width: 3rem;
  height: 3rem;
  padding: 0.75rem;
  border-radius: var(--radius);
  background: var(--primary-tint);
  color: var(--primary-text);
}

@media (min-width: 56rem) {
  .explainer { grid-template-columns: 2fr 3fr }
}
