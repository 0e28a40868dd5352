.about { font-size: 0.875rem }

h2 { margin: 1.125rem 0 0.375rem; color: var(--gold); font: 500 1.1875rem var(--font-heading) }

p { margin: 0 0 0.625rem; color: var(--faint) }
