.stepper { display: grid; grid-template-columns: 3rem 1fr 3rem; gap: 0.5rem; margin-top: 0.375rem }
.stepper > button, .stepper > select { grid-row: 1; height: 3rem }
.stepper > select { width: 100%; font: 700 1.5rem var(--font-heading); text-align: center }

.forecast { min-height: 2.75rem; padding: 0.625rem 0.875rem; border-radius: var(--radius); background: var(--muted); font-weight: 500 }
.forecast.seated { background: var(--primary-tint); color: var(--primary-text) }
form > button { width: 100%; min-height: 2.75rem }
