/* The title keeps to one line, even in large text, so that the buttons below it stay put. */
h2 { margin: 0; font: 500 min(1.1875rem, 6vw) var(--font-heading); text-align: center; white-space: nowrap }

.buttons { display: flex; flex-wrap: wrap; justify-content: center; gap: 0.25rem; margin: 0.625rem -0.5rem }

button { gap: 0.25rem; min-height: 2.75rem; padding: 0 0.625rem; border-radius: 2rem }
