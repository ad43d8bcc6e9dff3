.seat-map { display: flex; flex-wrap: wrap; gap: 0.35em; font-size: 1.5rem }
.seat-map.large { font-size: 1rem }
.group { display: flex; flex-wrap: wrap; gap: 0.15em; padding: 0.35em; border-radius: 0.45em }
.seat { width: 1em; height: 1em }

.taken { border: 1px solid color-mix(in srgb, var(--primary) 30%, transparent); background: var(--primary-tint); color: var(--primary-text) }
.mine { background: var(--primary); color: var(--primary-foreground) }
.saved { border: 1px solid var(--saved); background: var(--saved-tint); color: var(--saved-text) }
.free { border: 1px dashed var(--muted-foreground); color: var(--muted-foreground) }

.legend { display: flex; flex-wrap: wrap; gap: 0.25rem 1rem; padding: 0; font-size: 0.875rem }
.legend li { display: flex; gap: 0.375rem; align-items: center; margin: 0 }
.swatch { width: 0.875rem; height: 0.875rem; border-radius: 0.25rem }
