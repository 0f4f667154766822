@import "stet/look";

@palette { color: #f2b457; gray: warm }

:root {
  --font-heading: "Iowan Old Style", "Palatino Linotype", Palatino, Georgia, serif;
  --cream: #fbf0d9;
  --dim-cream: #cfd2c2;
  --sun: #ffc46b;
  --night: #17262a;
  --side-width: 19rem;
}

body { margin: 0 }

/* On an upright or a narrow screen, the room is between the title and the controls. */
main {
  display: grid;
  grid-template: "header" auto "stage" minmax(18rem, 1fr) "controls" auto / minmax(0, 1fr);
  height: 100dvh;
  background: var(--night);
  color: var(--cream);
}

canvas {
  grid-area: stage;
  width: 100%;
  height: 100%;
  contain: size;
  touch-action: none;
  user-select: none;
  -webkit-user-select: none;
  -webkit-tap-highlight-color: transparent;
}

header { grid-area: header; padding: 0.6rem 1rem }

h1 { margin: 0; font-size: 1.35rem; font-style: italic; font-weight: 500; line-height: 1.1 }

small { color: var(--dim-cream); font-size: 0.8rem; font-variant-numeric: tabular-nums }

.tries { display: grid; gap: 0.3rem; margin: 0.3rem 0 0; padding: 0; list-style: none; font-size: 0.9rem }
.tries li { display: none; gap: 0.5rem; align-items: center; margin: 0; color: var(--dim-cream) }
.tries li.next { display: flex; color: var(--sun) }
.tries li.done { text-decoration: line-through #cfd2c280 }
.tries li.done svg { color: var(--sun) }
.tries svg { flex: none }

.controls {
  grid-area: controls;
  position: relative;
  display: grid;
  gap: 0.6rem;
  padding: 0.7rem 1rem;
  background: var(--night);
}

.news { display: grid; grid-template-columns: 1fr 8.4rem; gap: 0.1rem 0.6rem; align-items: center }
.news p { grid-column: 1 / -1; margin: 0; font: italic 1.05rem/1.3 var(--font-heading) }
.news small { text-align: end; white-space: nowrap }

.gauge { height: 0.4rem; border-radius: 1rem; overflow: hidden; background: #ffffff24 }
.gauge div { height: 100%; background: var(--sun); transition: width 0.15s }

.sliders { display: grid; grid-template-columns: 1fr 1fr; gap: 0.3rem 1.2rem }
.slider { grid-template-columns: auto 1fr; gap: 0; align-items: baseline; font-size: 0.85rem }
.slider span { color: var(--cream) }
.slider small { grid-column: 2; text-align: end }
.slider input { grid-column: 1 / -1; width: 100%; min-width: 0; margin: 0; accent-color: var(--sun) }

.buttons { display: flex; flex-wrap: wrap; gap: 0.4rem }
.buttons button {
  flex: auto;
  padding-inline: 0.5rem;
  border-color: #ffffff38;
  background: #ffffff12;
  color: var(--cream);
  white-space: nowrap;
}
.buttons button:hover { background: #ffffff28 }
.buttons button[aria-pressed="true"] { background: var(--sun); color: var(--night) }

.pencils { display: flex; flex-basis: 100%; gap: 0.4rem; align-items: center }
.pencils small { flex: 0 1 8.4rem; line-height: 1.1; text-align: end }

/* This lies over the room, so that the buttons don't move as it comes and goes. */
#peek-hint { display: none; position: absolute; bottom: 100%; padding: 0.2rem 1rem; background: var(--night) }
.buttons:has([aria-pressed="true"]:focus-visible) + #peek-hint { display: block }

/* On a short phone, everything closes up so that it all still fits. */
@media (max-height: 42rem) and (max-width: 33.99rem) {
  header { padding-block: 0.3rem }
  .tries { margin-top: 0.1rem }
  .controls { gap: 0.3rem; padding-block: 0.35rem }
  .sliders { row-gap: 0 }
}

@media (max-height: 37rem) and (max-width: 33.99rem) {
  .buttons, .pencils { gap: 0.25rem }
  .buttons button { min-height: 2.25rem; padding-inline: 0.3rem }
}

/* In a window that's wider than it's tall, both go beside the room, if that leaves it wide enough.
   These limits are in rem, since the controls grow with the reader's font. */
@media (orientation: landscape) and (min-width: 34rem) {
  main { grid-template: "stage header" auto "stage controls" minmax(0, 1fr) / minmax(0, 1fr) var(--side-width) }
  header { padding-top: 1rem }
  .controls { align-content: start; overflow-y: auto }
  .buttons > button { flex-basis: 30% }
  #peek-hint { position: static; padding: 0; background: none }
}

@media (orientation: landscape) and (min-height: 35rem) {
  .tries { margin-top: 1rem }
  .tries li { display: flex }
}

/* From this width up the telephone is always in the picture, and a taller canvas would crop it. */
@media (orientation: landscape) and (min-width: 1100px) {
  canvas { align-self: center; max-height: calc((100vw - var(--side-width)) * 3 / 4) }
}

/* Where the wall has room for the controls above the telephone, the room fills the window and they
   hang on it. The cat never reaches that high. */
@media (min-width: 80rem) and (min-height: 48rem) and (min-aspect-ratio: 29 / 20) {
  main { grid-template: "stage" minmax(0, 1fr) / minmax(0, 1fr) }
  canvas { max-height: none }

  header, .controls { grid-area: stage; align-self: start; z-index: 1; margin: 4vh 1.4vw }
  header { width: 16.5rem; padding: 0 0 0 0.6rem; pointer-events: none }
  h1 { font-size: 2.3rem }

  .controls { justify-self: end; gap: 0.8rem; padding: 0.9rem; border-radius: 0.8rem; background: #0f1c1fa8 }

  /* The telephone is 48% of the way down. If a font makes the controls too tall, they scroll. */
  .controls { width: 20rem; max-height: 43.5vh }
}
