.settings {
  display: flex;
  align-items: center;
  gap: 1rem;
  padding: 0.625rem 1.25rem;
  border-top: 1px solid var(--line);
}

label { display: flex; flex: 1; align-items: center; gap: 0.5rem; min-width: 0; color: var(--faint); font-weight: 400 }

input { min-width: 0 }
