@import "stet/look";

@palette { color: #e9b455 }

:root {
  --serif: "Iowan Old Style", "Palatino Linotype", Palatino, Georgia, serif;
  --font-heading: var(--serif);
  --radius: 10px;
  --cave: #06070c;
  --cream: #fbefd0;
  --dim-cream: #d3c2a0;
  --edge: 1rem;
}

body { margin: 0; background: var(--cave) }

main { position: fixed; inset: 0; overflow: hidden; background: var(--cave); color: var(--cream) }

canvas {
  display: block;
  width: 100%;
  height: 100%;
  outline: none;
  cursor: crosshair;
  touch-action: none;
  user-select: none;
}

dialog p { color: var(--dim-cream) }

h1 { margin: 0; font-weight: 400; color: var(--cream) }

.plaque, .hint { position: absolute; border-radius: 14px; background: #100c0ce0 }

header.plaque {
  top: var(--edge);
  left: var(--edge);
  padding: 0.55rem 0.9rem;
  pointer-events: none;

  h1 { font-size: 1.05rem }
  p { margin: 0; font-size: 0.8rem; color: var(--dim-cream) }
}

.notice {
  top: 5.25rem;
  left: var(--edge);
  max-width: min(17rem, 100% - 2 * var(--edge));
  margin: 0;
  padding: 0.55rem 0.9rem;
  border: 1px solid #e9b45580;
  font-size: 0.85rem;
  pointer-events: none;
}

.toolbar { top: var(--edge); right: var(--edge); display: flex; gap: 0.25rem; padding: 0.35rem }

.hint {
  inset: auto 0 1.25rem;
  width: fit-content;
  max-width: calc(100% - 2 * var(--edge));
  margin: 0 auto;
  padding: 0.5rem 1.1rem;
  font: italic 1.05rem/1.4 var(--serif);
  text-align: center;
  pointer-events: none;
  transition: opacity 0.5s;

  &.silent { opacity: 0; transition: none }
}

/* The welcome fits in the dark to the left of the wheel, which is 82vh across. */
.welcome {
  position: absolute;
  top: 46%;
  left: 3vw;
  width: min(44vw - 41vh, 24rem);
  translate: 0 -50%;

  h1 { font-size: clamp(1.6rem, 3vw, 3.4rem); line-height: 1.1 }
  em { color: #8db8ff; white-space: nowrap }
  p { margin: 1rem 0 1.5rem; font: 1.05rem/1.55 var(--serif); color: var(--dim-cream) }
  button { min-height: 2.75rem; padding-inline: 1.4rem; font-size: 1rem }
}

/* With no room at the side, it goes along the bottom. */
@media (max-aspect-ratio: 3/2) {
  .welcome {
    inset: auto 0 0;
    width: auto;
    padding: 3rem max(1.25rem, 50% - 18rem) 1.5rem;
    translate: none;
    text-align: center;
    background: linear-gradient(transparent, #06070cd8 3.5rem);

    p { margin: 0.6rem 0 1rem }
  }
}

@media (max-height: 480px) {
  .welcome p { margin: 0.5rem 0 0.8rem; font-size: 0.85rem }
}

@media (max-width: 640px) {
  .toolbar { inset: auto 0 var(--edge); width: fit-content; margin: auto }
  .hint { bottom: 5.25rem; font-size: 0.95rem }
}
