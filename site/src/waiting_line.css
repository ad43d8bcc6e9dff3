.line { display: grid; gap: 0.5rem; padding: 0 }

li {
  display: flex;
  gap: 0.25rem 1rem;
  align-items: center;
  margin: 0;
  padding: 0.5rem 0.875rem;
  border: 1px solid var(--border);
  border-radius: var(--radius);
}

li.mine { border-color: var(--primary); background: var(--primary-tint) }
.position { min-width: 2.25rem; font: 700 1.25rem var(--font-heading) }
.who { display: grid; flex: 1 }
.passes { display: grid; gap: 0.25rem; justify-items: end; padding-top: 0.25rem }
.pips { display: flex; flex-wrap: wrap; gap: 0.25rem; justify-content: end; max-width: 7rem }
.pip { width: 0.75rem; height: 0.75rem; border: 1px solid var(--muted-foreground); border-radius: 50% }
.pip.used { border-color: var(--saved); background: var(--saved) }

.saving {
  padding: 0.25rem 0.75rem;
  border-radius: 1rem;
  background: var(--saved-tint);
  color: var(--saved-text);
  font-size: 0.875rem;
  font-weight: 600;
}

@media (max-width: 30rem) {
  li { flex-wrap: wrap }
  .saving { order: 1; width: 100%; text-align: center }
}
