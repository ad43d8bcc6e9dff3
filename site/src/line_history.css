.history { display: grid; gap: 0.5rem; font-size: 0.9375rem }
.history > button { justify-self: start }
.entry { display: grid; grid-template-columns: auto 1fr auto; gap: 0 0.75rem; align-items: baseline }
.entry::before { content: ""; width: 0.5rem; height: 0.5rem; border-radius: 50%; background: var(--border) }
.entry.amber::before { background: var(--saved) }
.when { font-size: 0.8125rem }

@media (max-width: 30rem) {
  .when { grid-area: 2 / 2 }
}
