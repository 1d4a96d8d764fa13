@import "stet/look";

/* The room is kept gray, so that the color on the screen is the rubber's. */
@palette { color: #e8b04a; gray: neutral; buttons: ink }

:root {
  --gutter: clamp(0.9rem, 2.2vw, 2rem);
  --serif: "Iowan Old Style", Palatino, Georgia, serif;
}

main {
  display: flex;
  flex-direction: column;
  min-height: 100dvh;
}

main > header {
  display: flex;
  flex-wrap: wrap;
  align-items: center;
  justify-content: space-between;
  gap: 0.6rem 1rem;
  padding: 0.8rem var(--gutter);
}

h1 { margin: 0; font: italic 500 1.55rem/1.2 var(--serif) }
hgroup p { margin: 0; font-size: 0.8rem; color: var(--muted-foreground) }

.word { display: flex; flex: 0 1 30rem; align-items: center; gap: 0.6rem; min-width: 0; margin-left: auto }
.word input { flex: 1; min-width: 0; font-size: 1.2rem; font-weight: 700; letter-spacing: 0.05em }
.word .segmented { flex: none }
.face-serif { font-family: var(--serif) }
.face-italic { font-family: var(--serif); font-style: italic }

.workbench { position: relative; display: flex; flex: 1; flex-direction: column }

.stage {
  position: relative;
  flex: 1;
  min-height: 16rem;
  overflow: clip;
  background: black;
  border-block: 1px solid var(--border);
}

.stage canvas { position: absolute; width: 100%; height: 100%; touch-action: none; outline: none }

.tool-snip { cursor: crosshair }
.tool-pinch, .tool-clamp { cursor: grab }
.tool-pinch.pressed, .tool-clamp.pressed { cursor: grabbing }

.aim, .keys { position: absolute; pointer-events: none }
canvas:not(:focus-visible) ~ :is(.aim, .keys) { display: none }

/* White between two blacks shows on any table, and on any band. */
.aim {
  width: 1.3rem;
  height: 1.3rem;
  translate: -50% -50%;
  border: 2px solid white;
  border-radius: 50%;
  box-shadow: 0 0 0 2px black, inset 0 0 0 2px black;
}

.aim.pressed { scale: 0.7 }

.keys {
  top: 0.5rem;
  left: var(--gutter);
  margin: 0;
  padding: 0.2rem 0.6rem;
  border-radius: var(--radius);
  background: black;
  font-size: 0.85rem;
}

.notice {
  position: absolute;
  inset: 50% 1rem auto;
  width: fit-content;
  margin: 0 auto;
  padding: 0.8rem 1.4rem;
  translate: 0 -50%;
  border-radius: var(--radius);
  background: black;
  font: italic 1.4rem var(--serif);
  text-align: center;
}

.notice:empty { padding: 0 }

.controls {
  display: grid;
  grid-template-columns: repeat(auto-fit, minmax(min(19rem, 100%), 1fr));
  gap: 1.2rem 3rem;
  padding: 1rem var(--gutter) 1.2rem;
}

.controls section { display: grid; align-content: start; gap: 0.55rem }

.controls h2 {
  margin: 0;
  font-size: 0.7rem;
  letter-spacing: 0.12em;
  text-transform: uppercase;
  color: var(--muted-foreground);
}

.hint { margin: 0; min-height: 2lh; font-size: 0.85rem; color: var(--muted-foreground) }

.slider { display: flex; align-items: center; gap: 0.5rem }
.slider > :first-child { flex: 0 0 4.4rem }
.slider input { flex: 1; width: 0 }
.reading { flex: 0 0 2.4rem; text-align: right; font-variant-numeric: tabular-nums; color: var(--muted-foreground) }

.filters { grid-template-columns: 1fr auto }
.filters > h2, .filters > .row { grid-column: 1 / 3 }
.filters > svg { grid-area: 3 / 2 / 5; width: 4.8rem; align-self: center; stroke: #999; stroke-width: 0.8 }
.filters circle { fill: #fff2 }

.album {
  position: absolute;
  bottom: 0.6rem;
  left: var(--gutter);
  display: flex;
  gap: 0.5rem;
  max-width: calc(100% - 2 * var(--gutter));
  overflow-x: auto;
}

.album p { display: none; margin: 0; font-size: 0.85rem; color: var(--muted-foreground) }
.album button { flex: none; width: auto; padding: 0 }
.album img { display: block; width: auto; height: 3.4rem; border: 2px solid #ddd; border-radius: 3px }

/* It lies on the table just above the album, so it takes no room. */
.freezing {
  position: absolute;
  bottom: 5.1rem;
  left: var(--gutter);
  margin: 0;
  padding: 0.2rem 0.8rem;
  border-radius: var(--radius);
  background: black;
  font: italic 1.2rem var(--serif);
  pointer-events: none;
}

.freezing:empty { padding: 0 }

dialog.opened { width: min(64rem, 94vw); max-width: none }
.opened img { display: block; width: 100%; max-height: 70dvh; margin-bottom: 1rem; object-fit: contain }
.opened label { margin-right: 0.8rem }
.excuse { margin: 0; color: var(--muted-foreground) }
.excuse:not(:empty) { margin-bottom: 1rem }

@media (max-width: 56rem) {
  h1 { font-size: 1.35rem }
  .word { flex-basis: 100%; order: 1 }
}

/* The strip is the same height with or without pictures, so they never resize the table. */
@media (width < 600px) {
  .album {
    position: static;
    align-items: center;
    max-width: none;
    height: 4.6rem;
    padding-inline: var(--gutter);
    overflow-y: hidden;
    scrollbar-width: thin;
    border-bottom: 1px solid var(--border);
  }

  .album p { display: block }
}
