.transport {
  display: flex;
  grid-area: transport;
  align-items: center;
  gap: 0.75rem;
  padding: 0.6rem 1.25rem 0.5rem;
  border-top: 1px solid var(--line);
  background: var(--panel);
}

button { min-height: 2.75rem; border-radius: 2rem }
button.icon { min-width: 2.75rem }

.play { width: 7rem }

.zoom { display: flex; flex: 1; align-items: center; gap: 0.25rem; min-width: 0 }

.scale { display: grid; flex: 1; gap: 0.125rem; min-width: 0 }
.scale input { width: calc(87.5% + 1rem); margin: 0 auto }

.flags { position: relative; width: 87.5%; margin: 0 auto; pointer-events: none }

.flags span {
  position: absolute;
  top: -1.1rem;
  width: 0.5rem;
  height: 0.7rem;
  translate: -50%;
  background: #fff;
  clip-path: polygon(0 0, 100% 0, 100% 100%, 50% 70%, 0 100%);
}

.bookmark[aria-pressed="true"] :global(svg) { fill: currentColor }

.catch { transition: background 0.4s, color 0.4s, box-shadow 0.4s }
.catch.calling { background: var(--firefly); color: var(--night); box-shadow: 0 0 1.5rem #e8ff9a80 }

@media (width < 62rem) {
  .zoom > button { display: none }
}

@media (width < 40rem) {
  .transport { flex-wrap: wrap; gap: 0.5rem; padding: 0.5rem 0.5rem 0.75rem }
  .transport > button { flex: 1 }
  .zoom { order: -1; flex-basis: 100% }
}
