.heading { display: flex; flex-wrap: wrap; gap: 1rem; align-items: center }
.title { flex: 1 1 14rem; overflow-wrap: anywhere }
.title > h1 { margin: 0 }
.details { display: flex; flex-wrap: wrap; gap: 0.25rem 1rem; margin: 0.25rem 0 0; color: var(--muted-foreground) }
.details > span { display: flex; gap: 0.375rem; align-items: center }
.description { max-width: 46rem; font-size: 1.0625rem; white-space: pre-line; overflow-wrap: anywhere }
.workshop { display: grid; grid-template-columns: minmax(0, 1fr); gap: 1.5rem; align-items: start }

@media (min-width: 56rem) {
  .workshop { grid-template-columns: minmax(0, 1fr) 24rem }
  .workshop > aside { order: 1 }
}
