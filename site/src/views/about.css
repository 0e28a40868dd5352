.about { font-size: 0.875rem }

h2 { margin: 1.125rem 0 0.375rem; color: var(--gold); font-size: 1.125rem; font-weight: 500 }

p { margin: 0 0 0.625rem; color: var(--faint) }
