ul { display: grid; gap: 0.5rem; margin: 0; padding: 0; outline: none; list-style: none }

li { display: flex; align-items: center; gap: 0.5rem; margin: 0; outline: none; --tint: hsl(var(--hue) 78% 74%) }

.go {
  flex: none;
  width: 2.75rem;
  height: 2.75rem;
  padding: 0;
  border: 1px solid var(--tint);
  border-radius: 50%;
  background: hsl(var(--hue) 45% 17%);
  color: var(--tint);
  font-weight: 600;
}

.go[aria-current="true"] { background: var(--tint); color: var(--night) }

input { flex: 1; min-width: 0; border-color: var(--line); background: none; font: 1.0625rem var(--font-heading) }
input::placeholder { color: var(--faint); font-style: italic }
