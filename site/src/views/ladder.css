nav {
  position: absolute;
  inset: auto auto 1rem 1rem;
  display: grid;
  gap: 2px;
  padding: 0.4rem;
  border: 1px solid var(--line);
  border-radius: 1.4rem;
  background: #130f19eb;
}

p {
  display: flex;
  justify-content: space-between;
  margin: 0.35rem 0.7rem 0.2rem 0.5rem;
  color: var(--faint);
  font-size: 0.6875rem;
  letter-spacing: 0.08em;
  text-transform: uppercase;
}

button {
  --tint: hsl(var(--hue) 78% 70%);

  display: flex;
  align-items: center;
  gap: 0.6rem;
  width: 10rem;
  padding: 0.4rem 0.75rem 0.4rem 0.45rem;
  border-radius: 2rem;
  color: var(--faint);
  transition: background 0.2s, color 0.2s;
}

button:hover { background: #ffffff14 }
button[aria-current="true"] { background: hsl(var(--hue) 50% 22% / 0.9); box-shadow: inset 0 0 0 1px var(--tint) }

.level {
  display: grid;
  place-items: center;
  width: 1.5rem;
  height: 1.5rem;
  border: 1px solid var(--tint);
  border-radius: 50%;
  color: var(--tint);
  font-size: 0.75rem;
  font-weight: 600;
  transition: background 0.3s, color 0.3s;
}

.name { font-family: var(--font-heading); font-size: 1.0625rem }
.beats { margin-left: auto; font-size: 0.75rem; font-variant-numeric: tabular-nums }

.sounding { color: var(--ivory) }
.sounding .level { background: var(--tint); color: var(--night) }
