.dial {
  position: absolute;
  inset: 1rem 1.25rem auto auto;
  display: flex;
  align-items: center;
  gap: 0.875rem;
  pointer-events: none;
}

p { display: grid; margin: 0; color: var(--faint); font-size: 0.8125rem; line-height: 1.35; text-align: right }

/* Once the dial names the saron, at depth 3.5, the arcs sweep through this corner, so the text lies
   on a patch of night. Its edge is narrower than the title's, or on a phone it would dim the title. */
p { transition: background 0.4s, box-shadow 0.4s }
p.from-saron { background: var(--night); box-shadow: 0 0 0.5rem 0.5rem var(--night) }

.ring { color: var(--ivory); font: 500 1.25rem var(--font-heading) }
.beat { color: var(--ivory); font-variant-numeric: tabular-nums }

svg { width: 6rem }

.track { fill: #0f0b14b0; stroke: #f0c67466; stroke-width: 1.5 }
.gong { fill: var(--gold) }
.hand { fill: var(--ivory) }

@media (width < 40rem) or (height < 32rem) {
  .dial { inset: 0.625rem 0.75rem auto auto; gap: 0.5rem }
  .instrument { display: none }
  .ring { font-size: 1rem }
  p { font-size: 0.75rem }
  svg { width: 3.5rem }
}

/* On the smallest phones the saron's beads pass under the text, and the patch would hide them. */
@media (width < 40rem) and (height < 40rem) {
  p.saron { background: none; box-shadow: none }
}
