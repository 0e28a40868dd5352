/* Sixteen notes are too many for one line of a phone, so they take two. */
.notes {
  --arrow-height: 2.75rem;

  display: flex;
  flex-wrap: wrap;
  align-items: center;
  justify-content: center;
  row-gap: 0.375rem;
  margin: 0 max(-0.75rem, 50% - 14rem);
  padding: 0;
  list-style: none;
}

li { width: 12.5%; margin: 0 }

/* A row with no gong keeps the room for one's arrows. If the page got shorter, the browser might
   scroll it, and move the buttons from under her finger. Nor may a long reply change its height. */
.notes:not(:has(.arrow)) { padding-bottom: calc(2 * var(--arrow-height)) }

.note {
  display: grid;
  grid-template-columns: 100%;
  justify-items: center;
  gap: 0.25rem;
  width: 100%;
  padding: 0.3125rem 0 0.1875rem;
  border-radius: 0.6rem;
}

.note:hover, .arrow:enabled:hover { background: #ffffff12 }
.note[aria-current="true"] { background: #fff4dc26; box-shadow: inset 0 -2px var(--ivory) }

.bead {
  position: relative;
  display: grid;
  place-items: center;
  width: min(2.25rem, 86%);
  aspect-ratio: 1;
  border-radius: 50%;
  background: radial-gradient(circle at 32% 30%, hsl(var(--hue) 78% 86%), hsl(var(--hue) 78% 56%) 80%);
  color: #190d0a;
  font: 600 1rem / 1 system-ui, sans-serif;
}

.dots { position: absolute; top: calc(50% - 0.875rem); display: flex; gap: 2px }
.dots.low { top: auto; bottom: calc(50% - 0.8125rem) }
.dots i { border: 2px solid; border-radius: 50% }

small { display: flex; align-items: center; gap: 1px; color: var(--faint); font-size: 0.6875rem }

.changed .bead { box-shadow: 0 0 0 1px var(--panel), 0 0 0 3px var(--ivory) }
.locked small { color: var(--firefly) }

.arrow {
  display: grid;
  place-content: center;
  width: 100%;
  height: var(--arrow-height);
  padding: 0;
  border-radius: 0.6rem;
  color: var(--gold);
  font-size: 1.25rem;
}

.arrow:disabled { opacity: 0.25 }

.refusal { height: 1.3em; margin: 0; font: italic 1rem / 1.3 var(--font-heading); text-align: center }

/* A high-contrast theme drops shadows and our colors, except at the needle, where Stet's look lets
   them through. So there a note takes the theme's highlight, and the changed mark is an outline. */
@media (forced-colors: active) {
  .note[aria-current="true"] { background: Highlight; color: HighlightText; box-shadow: none }
  .note .bead, .note small { background: none; color: inherit }
  .changed .bead { outline: 2px solid; box-shadow: none }
}
