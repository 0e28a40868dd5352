aside {
  display: grid;
  grid-area: panel;
  grid-template: auto minmax(0, 1fr) auto / minmax(0, 1fr);
  padding-top: 0.75rem;
  border-left: 1px solid var(--line);
  background: var(--panel);
}

aside :global([role="tablist"]) { flex-wrap: wrap; gap: 0; margin: 0 0.75rem }
aside :global([role="tab"]) { flex: auto; justify-content: center; padding-inline: 0.125rem }

.sheet { margin: 0; padding: 1rem 1.25rem; overflow-y: auto }
.sheet :global(.lede) { margin: 0 0 1rem; color: var(--faint); font-size: 0.875rem; outline: none }

@media (width < 62rem) or (height < 32rem) {
  aside { border-top: 1px solid var(--line); border-left: none }
}
