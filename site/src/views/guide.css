.guide {
  position: absolute;
  inset: auto 1rem 1rem;
  display: grid;
  justify-items: center;
  gap: 0.5rem;
  pointer-events: none;
}

p {
  margin: 0;
  padding: 0.5rem 1.1rem;
  border: 1px solid var(--line);
  border-radius: 1.25rem;
  background: #130f19eb;
  font: italic 1.0625rem / 1.3 var(--font-heading);
  text-align: center;
  text-wrap: balance;
  animation: appear 0.35s ease-out;
}

@keyframes appear { from { opacity: 0; translate: 0 0.4rem } }

@media (width < 40rem) {
  p { font-size: 0.9375rem }
}
