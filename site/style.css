@import "stet/look";

@palette { color: #e9b44c; gray: warm }

:root {
  --night: #0f0b14;
  --panel: #17121d;
  --line: #ffffff1c;
  --gold: #f0c674;
  --firefly: #eaffa8;
  --ivory: #f7eedd;
  --faint: #b9ad9f;
  --font-heading: "Iowan Old Style", "Palatino Linotype", Palatino, Georgia, "Liberation Serif", serif;
  --radius: 12px;
}

body { margin: 0; background: var(--night); color: var(--ivory) }

.page {
  display: grid;
  grid-template:
    "scene panel" minmax(0, 1fr)
    "transport transport" auto
    / minmax(0, 1fr) 23rem;
  height: 100dvh;
  background: var(--night);
  color: var(--ivory);
}

.scene { grid-area: scene; position: relative; overflow: hidden }

.scene > header { position: absolute; inset: 1.25rem auto auto 1.5rem; pointer-events: none }
.scene > header p { max-width: 14rem; margin: 0.5rem 0 0; color: var(--faint); font-size: 0.875rem }

h1 { margin: 0; font-size: 1.75rem; font-weight: 500; line-height: 1; color: var(--gold) }
h1 i { font-weight: 400; color: var(--ivory) }

.toasts { --toasts-inset: auto 1rem 6.5rem auto }
