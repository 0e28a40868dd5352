/* Each ring has an eighth of the width, so that it stands over its own depth on the slider. */
nav { display: grid; grid-template-columns: repeat(8, minmax(0, 1fr)) }

button {
  --tint: hsl(var(--hue) 78% 72%);

  display: grid;
  justify-items: center;
  margin: 0 1px;
  padding: 0.25rem 0;
  border-radius: 0.6rem;
  color: #978c86;
  line-height: 1.2;
  transition: background 0.2s, color 0.3s;
}

button:hover { background: #ffffff12 }
button[aria-current="true"] { background: hsl(var(--hue) 45% 19%); box-shadow: inset 0 0 0 1px var(--tint) }

.name { font: 1rem var(--font-heading) }
.beats { font-size: 0.75rem; font-variant-numeric: tabular-nums }

.sounding { color: var(--faint) }
.sounding .name { color: var(--tint) }

@media (width < 62rem) {
  .name { font-size: 0.8125rem }
  .unit { display: none }
}

/* There's no room for the names, so the dial names the present ring. */
@media (width < 50rem) {
  button { padding: 0.55rem 0 }
  .name { display: none }
  .beats { font: 1.0625rem var(--font-heading) }
  .sounding .beats { color: var(--tint) }
}
