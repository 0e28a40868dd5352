ul { display: grid; gap: 0.375rem; margin: 0 0 0.75rem; padding: 0; list-style: none }

li { display: flex; align-items: center; gap: 0.75rem; margin: 0; --tint: var(--faint) }
li.caught { --tint: hsl(var(--hue) 78% 74%) }

li p { flex: 1; margin: 0; font: italic 0.9375rem / 1.25 var(--font-heading) }
li strong { display: block; color: var(--tint); font: 500 1.0625rem var(--font-heading) }
li small { color: var(--faint); font: 0.8125rem var(--font-sans) }

.tune {
  display: flex;
  flex: none;
  align-items: center;
  gap: 0.125rem;
  width: auto;
  padding: 0.5rem;
  border: 1px solid var(--line);
  border-radius: 0.75rem;
  color: var(--tint);
}

.tune:hover { border-color: var(--tint) }
.caught .tune { background: hsl(var(--hue) 45% 17%) }

.contour { width: 4.5rem; height: 2.5rem; overflow: visible }
polyline { fill: none; stroke: currentColor; stroke-opacity: 0.6; stroke-linejoin: round }
circle { fill: var(--firefly); transition: r 0.12s }
.caught circle { fill: currentColor }
