@import "stet/look";

@palette { color: #e9b455 }

:root {
  --serif: "Iowan Old Style", "Palatino Linotype", Palatino, Georgia, serif;
  --font-heading: var(--serif);
  --radius: 10px;
  --cave: #06070c;
  --cream: #fbefd0;
  --dim-cream: #d3c2a0;
  --edge: 1rem;

  /* The distant window's measures follow from `distant_view` in src/play/camera.stet. Unless the
     screen is tall, it's 3200 units high, so the glass's radius of 1200 and the rind's of 1310 come
     to these. `distant_middle` leaves 7.8dvh above the glass, and 17.2dvh below. */
  --glass-radius: 37.5dvh;
  --rind-radius: 41vh;

  /* The window's light on the floor begins 14vh from the bottom. Just above that, the round has
     curved in, so a hint can come this near to the middle of the screen. */
  --hint-clearance: 37vh;
}

body { margin: 0; background: var(--cave) }

main { position: fixed; inset: 0; overflow: hidden; background: var(--cave); color: var(--cream) }

canvas {
  display: block;
  width: 100%;
  height: 100%;
  outline: none;
  cursor: crosshair;
  touch-action: none;
  user-select: none;
}

dialog p { color: var(--dim-cream) }

/* The help opens with the focus on Close, which would scroll a small screen to its end. */
dialog footer { position: sticky; bottom: 0 }

h1 { margin: 0; font-weight: 400; color: var(--cream) }

.plaque, .hint { position: absolute; border-radius: 14px; background: #100c0ce0 }

/* The next four only have their looks here. The layouts below them say where they go. */
header.plaque {
  padding: 0.55rem 0.9rem;
  pointer-events: none;

  h1 { font-size: 1.05rem }
  p { margin: 0; font-size: 0.8rem; color: var(--dim-cream) }
}

.notice {
  max-width: min(17rem, 100% - 2 * var(--edge));
  margin: 0;
  padding: 0.55rem 0.9rem;
  border: 1px solid #e9b45580;
  font-size: 0.85rem;
  pointer-events: none;
}

.toolbar { display: flex; gap: 0.25rem; padding: 0.35rem }

.hint {
  width: fit-content;
  max-width: calc(100% - 2 * var(--edge));
  margin: 0 auto;
  padding: 0.5rem 1.1rem;
  font: italic 1.05rem/1.4 var(--serif);
  text-align: center;
  pointer-events: none;
  transition: opacity 0.5s;

  &.silent { opacity: 0; transition: none }
}

/* Each screen has just one of these four layouts, which keep everything off the distant glass. The
   hint is `aside` while you're pulled back. */

/* A large screen has room in its corners. */
@media (width >= 1000px), (width > 640px) and (height >= 960px) {
  header.plaque { inset: var(--edge) auto auto var(--edge) }
  .notice { inset: 5.25rem auto auto var(--edge) }
  .toolbar { inset: var(--edge) var(--edge) auto auto }
  .hint { inset: auto 0 1.25rem }

  @media (aspect-ratio >= 1/1) {
    .hint.aside {
      inset: auto auto 15vh var(--edge);
      box-sizing: border-box;
      max-width: min(50vw - var(--hint-clearance) - var(--edge), 15rem);
      padding-inline: min(1.1rem, 1.4vw);
    }
  }
}

/* A tall, narrow one has room above the window and below it. */
@media (width <= 640px) and (aspect-ratio <= 5/8), (width <= 640px) and (height >= 960px) {
  header.plaque { inset: var(--edge) auto auto var(--edge) }
  .notice { inset: 5.25rem auto auto var(--edge) }
  .toolbar { inset: auto 0 var(--edge); width: fit-content; margin: auto }
  .hint { inset: auto 0 5.25rem; font-size: 0.95rem }
}

/* A small, wide one has a column at each side. */
@media (width < 1000px) and (aspect-ratio >= 4/3) {
  header.plaque { inset: 0.5rem auto auto 0.5rem }
  .notice { inset: auto 0.5rem 0.5rem auto; font-size: 0.8rem }
  .hint { inset: auto 0 1.25rem }
  .hint.aside, .notice ~ .hint { inset: auto auto 15dvh 0.5rem; font-size: 0.95rem }

  header.plaque, .notice, .hint.aside, .notice ~ .hint {
    box-sizing: border-box;
    max-width: min(50vw - var(--glass-radius) - 1rem, 15rem);
    padding-inline: min(0.9rem, 1.4vw);
  }

  .toolbar {
    inset: 0.5rem 0.5rem auto auto;
    display: grid;
    grid-template-columns: 1fr 1fr;

    button { min-width: 100% }
    .primary { grid-column: 1 / -1 }

    /* From this width up, the cellar's button has its word. */
    @media (width > 48rem) {
      grid-template-columns: 1fr 1fr 1fr;

      button:has(.wide-only) { grid-column: 1 / -1 }
    }
  }
}

/* A small, squarish one has a strip along the top, and another along the bottom. */
@media (width < 1000px) and (height < 960px) and (5/8 < aspect-ratio < 4/3) {
  main { --rim: max(0.25rem, 2dvh - 0.4rem) }

  header.plaque {
    inset: var(--rim) var(--rim) auto;
    display: flex;
    flex-wrap: wrap;
    align-items: baseline;
    column-gap: 0.75rem;
    width: fit-content;
    padding-block: 0.2rem;

    h1, p { line-height: 1.2 }
  }

  .notice { inset: 5.25rem auto auto var(--edge) }
  .hint { inset: auto 0 calc(var(--rim) + 3.7rem); font-size: 0.95rem }
  .hint.aside { padding-block: 0.2rem; font-size: 0.9rem; line-height: 1.3 }

  @media (aspect-ratio < 1/1) {
    .toolbar { inset: auto 0 var(--rim); width: fit-content; margin: auto }
  }

  /* Here the strip is too low for the hint to go above the buttons, so it goes beside them. */
  @media (aspect-ratio >= 1/1) {
    .toolbar { inset: auto var(--rim) var(--rim) auto }

    .hint.aside {
      inset: auto auto var(--rim) var(--rim);
      box-sizing: border-box;
      max-width: 42vw;
      padding-inline: min(1.1rem, 1.4vw);
    }
  }
}

/* The welcome shows in place of the title and the buttons, and has a layout of its own. */
.welcome {
  position: absolute;

  h1 { font-size: clamp(1.6rem, 3vw, 3.4rem); line-height: 1.1 }
  em { color: #8db8ff; white-space: nowrap }
  p { font: 1.05rem/1.55 var(--serif); color: var(--dim-cream) }
  button { min-height: 2.75rem; padding-inline: 1.4rem; font-size: 1rem }
  .ghost { padding-inline: 1rem }

  /* It fits in the dark to the left of the wheel. */
  @media (aspect-ratio > 3/2) {
    inset: 46% auto auto 3vw;
    width: min(44vw - var(--rind-radius), 24rem);
    translate: 0 -50%;

    p { margin: 1rem 0 1.5rem }
  }

  /* With no room at the side, it goes along the bottom. */
  @media (aspect-ratio <= 3/2) {
    inset: auto 0 0;
    padding: 3rem max(1.25rem, 50% - 18rem) 1.5rem;
    text-align: center;
    background: linear-gradient(transparent, #06070cd8 3.5rem);

    p { margin: 0.6rem 0 1rem }
  }

  @media (height <= 480px) {
    p { margin: 0.5rem 0 0.8rem; font-size: 0.85rem }
  }
}

.welcome ~ .notice { inset: var(--edge) var(--edge) auto auto }

.stopped {
  top: 45%;
  left: 50%;
  box-sizing: border-box;
  width: min(22rem, 100% - 2 * var(--edge));
  padding: 1.25rem 1.5rem 1.5rem;
  translate: -50% -50%;
  text-align: center;
  background: #100c0cf4;

  h2 { margin: 0; font: 1.4rem var(--serif) }
  p { margin: 0.6rem 0 1.1rem; color: var(--dim-cream) }
  button { min-height: 2.75rem; padding-inline: 1.4rem }
}

main:has(.stopped) canvas { opacity: 0.4; cursor: default }

/* The cellar is a wall of the cave, with a lit arch for each wander. */
dialog.cellar {
  width: min(60rem, 100% - var(--edge));
  max-width: none;
  min-height: min(26rem, 80dvh);
  max-height: calc(100dvh - 2 * var(--edge));
  padding: 0 clamp(0.75rem, 3vw, 2rem) 1.5rem;
  overflow: hidden auto;
  overscroll-behavior: contain;
  scroll-padding: 5rem 0 1rem;
  border: 1px solid #3a2a1e;
  border-radius: 28px 28px 10px 10px;
  outline: none;
  color: var(--cream);
  background:
    radial-gradient(110% 100% at 50% 20%, #ff9a4018, #06070c60 60%, #06070cd0),
    url(./stones.svg) local,
    #120d0d;
  box-shadow: 0 0 0 6px #0b090a, 0 0 90px #ff9a4022;

  &::backdrop { background: #06070cc8 }

  header {
    position: sticky;
    top: 0;
    z-index: 1;
    display: flex;
    align-items: baseline;
    gap: 0.9rem;
    margin: 0 calc(-1 * clamp(0.75rem, 3vw, 2rem));
    padding: 1rem clamp(0.75rem, 3vw, 2rem) 0.75rem;
    background: #1c1411f0;
    border-bottom: 1px solid #3a2a1e;

    h2 { flex: none; margin: 0; font: 1.5rem var(--serif) }
    p { flex: 1; margin: 0; font-size: 0.8rem }
  }

  .bare {
    max-width: 26rem;
    margin: 6rem auto 1.5rem;
    font: italic 1.1rem/1.55 var(--serif);
    text-align: center;
  }

  ul {
    display: grid;
    grid-template-columns: repeat(auto-fill, minmax(8.5rem, 1fr));
    gap: 1.25rem 1rem;
    margin: 1.25rem 0 0;
    padding: 0;
    list-style: none;
  }

  li { position: relative; margin: 0 }
  .plain { display: grid; grid-template-columns: 100%; gap: 0; width: 100%; padding: 0; text-align: left }
  .icon { position: absolute; right: 0; bottom: 0; width: 2.75rem; height: 2.75rem }
  strong { margin: 0.4rem 0 0 0.3rem; font: 1.05rem/1.3 var(--serif) }
  small { margin-left: 0.3rem; color: var(--dim-cream) }

  .arch {
    position: relative;
    display: grid;
    place-items: center;
    aspect-ratio: 1;
    border: solid #33261e;
    border-width: 4px 4px 8px;
    border-bottom-color: #4a3626;
    border-radius: 50% 50% 4px 4px;
    background: var(--cave);
    color: #6b5a48;

    img { position: absolute; width: 100%; height: 100%; border-radius: 50% 50% 0 0 }
    svg { width: 45%; height: 45%; stroke-width: 1 }

    .gold-mark {
      position: absolute;
      right: 0.2rem;
      bottom: 0.2rem;
      width: 1.9rem;
      height: 1.9rem;
      color: #b8680c;
      fill: #ffd45c;
      filter: drop-shadow(0 0 6px #ffb02e);
    }
  }

  .plain:hover .arch { border-color: #8a6a42 }
  .here .arch { border-color: #7a5a34; box-shadow: 0 0 22px #ffb05040 }
}
