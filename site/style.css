@import "stet/look";

@palette { color: #e9b44c; gray: warm }

:root {
  --night: #0f0b14;
  --panel: #17121d;
  --line: #ffffff1c;
  --gold: #f0c674;
  --firefly: #eaffa8;
  --ivory: #f7eedd;
  --faint: #b9ad9f;
  --font-heading: "Iowan Old Style", "Palatino Linotype", Palatino, Georgia, "Liberation Serif", serif;
  --radius: 12px;
}

body { margin: 0; background: var(--night); color: var(--ivory) }

.page {
  display: grid;
  grid-template:
    "scene panel" minmax(0, 1fr)
    "transport transport" auto
    / minmax(0, 1fr) 23rem;
  height: 100dvh;
  background: var(--night);
  color: var(--ivory);
}

.scene { grid-area: scene; position: relative; overflow: hidden }

.scene > header { position: absolute; inset: 1.25rem auto auto 1.5rem; pointer-events: none }
.scene > header p { max-width: 14rem; margin: 0.5rem 0 0; color: var(--faint); font-size: 0.875rem }

/* Past depth 4.0, the arcs sweep through the title's corner, so it lies on a patch of night. The
   dial's text has a patch of its own, which starts half a ring sooner. */
.scene > header { transition: background 0.4s, box-shadow 0.4s }
.scene > header.past-saron { background: var(--night); box-shadow: 0 0 1.25rem 1.5rem var(--night) }

h1 { margin: 0; font-size: 1.75rem; font-weight: 500; line-height: 1; color: var(--gold) }
h1 i { font-weight: 400; color: var(--ivory) }

.toasts { --toasts-inset: auto 1rem 10rem auto }

/* In a small window, the picture and its controls fill most of the screen, and the panel goes below. */
@media (width < 62rem) or (height < 32rem) {
  .page {
    grid-template:
      "scene" max(15rem, min(100svh - 9rem, 105vw))
      "transport" auto
      "panel" 1fr
      / minmax(0, 1fr);
    height: auto;
    min-height: 100dvh;
  }
}

@media (width < 40rem) {
  .page { grid-template-rows: max(20rem, 100svh - 15rem) auto 1fr }
  .scene > header { inset: 0.875rem auto auto 1rem; width: 7.5rem }
  .scene > header p { display: none }
  h1 { font-size: 1.3rem }
  .toasts { --toasts-inset: auto 1rem 1rem auto }
}

@media (height < 32rem) {
  .page { grid-template-rows: max(12rem, 100svh - 5.5rem) auto 1fr }
  .scene > header p { display: none }
  h1 { font-size: 1.3rem }
}
