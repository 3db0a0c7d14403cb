@import "stet/look";

@palette { color: #f0b545 }

:root {
  --font-sans: "Iowan Old Style", "Palatino Linotype", Palatino, Georgia, "Liberation Serif", serif;
  --font-heading: var(--font-sans);
  --night: #171a2e;
  --cream: #f7efdc;
  --dim: #b9b4c4;
  --lamp: #f6c453;
  color-scheme: dark;
}

body {
  background: var(--night);
  color: var(--cream);
}

main {
  display: grid;
  grid-template: auto minmax(12rem, 1fr) auto / minmax(0, 1fr);
  gap: 0.6rem;
  height: 100dvh;
  padding: 0.5rem 1rem 0.7rem;
}

/* These only hold the focus, and aren't controls. */
main:focus,
.help h2:focus,
.choices:focus {
  outline: none;
}

h1 {
  font-size: 1.25rem;
  font-style: italic;
  font-weight: 400;
}

/* The drawing is as large as it can be while keeping its shape. */
.sheet {
  container-type: size;
  display: grid;
  place-items: center;
}

canvas {
  width: min(100cqw, 200cqh);
  height: min(50cqw, 100cqh);
  border-radius: 4px;
  background: var(--cream);
  box-shadow: 0 4px 30px #0009;
}

main > footer {
  display: grid;
  grid-template-columns: 14rem minmax(0, 48rem) 14rem;
  gap: 0.8rem 1.5rem;
  justify-content: center;
}

/* The words have no say in the caption's size, so nothing jumps as they change. Each layout gives
   it room for the longest, and they scroll if a wider font needs more. */
.story {
  contain: size;
  display: grid;
  grid-template-rows: minmax(0, 1fr) auto;
  gap: 0.3rem;
  min-height: 10.9rem;
  text-align: center;
}

.story [role="status"] {
  overflow-y: auto;
}

.story h2 {
  color: var(--lamp);
  font-size: 1.2rem;
  letter-spacing: 0;
  line-height: 1.2;
}

.story [role="status"] p {
  margin-top: 0.15rem;
  font-size: 1.1rem;
  line-height: 1.35;
  text-wrap: pretty;
}

.choices {
  display: flex;
  flex-wrap: wrap;
  gap: 0.4rem 1.2rem;
  align-items: center;
  justify-content: center;
  min-height: 2.4rem;
  font-size: 1rem;
}

.choices button,
.choices label {
  font-size: 1.05rem;
}

button.primary {
  background: var(--lamp);
  color: var(--night);
  font-weight: 700;
}

/* A pad is laid out like the keys that it stands for. */
.pad {
  display: grid;
  grid-template: "name name name" auto ". whisper ." 3.2rem "back thump on" 3.2rem / 1fr 1.15fr 1fr;
  gap: 0.25rem;
  align-content: start;
  text-align: center;
}

.pad-left { --player: #ff8f80 }
.pad-right { --player: #8dbaff }

/* A long name mustn't push the keys down or apart. */
.pad h2 {
  contain: inline-size;
  grid-area: name;
  color: var(--player);
  font-size: 1.05rem;
  letter-spacing: 0;
  white-space: nowrap;
}

.pad button {
  display: grid;
  gap: 0;
  place-content: center;
  padding: 0;
  border: 1px solid var(--player);
  border-bottom-width: 4px;
  border-radius: 8px;
  color: var(--cream);
  font-size: 0.9rem;
  line-height: 1.15;
  text-align: center;
  touch-action: none;
  user-select: none;
}

.pad kbd {
  all: unset;
  font: 700 1.1rem/1.2 system-ui, sans-serif;
}

.pad button.idle {
  opacity: 0.55;
}

.pad button.due,
.pad button:active {
  background: color-mix(in srgb, var(--player) 40%, transparent);
}

.move-thump { grid-area: thump }
.move-whisper { grid-area: whisper }
.move-back { grid-area: back }
.move-on { grid-area: on }

main > header {
  display: flex;
  flex-wrap: wrap;
  gap: 0.3rem 1.5rem;
  align-items: center;
  justify-content: space-between;
}

.week {
  display: flex;
  gap: 0.2rem;
}

.week button {
  display: grid;
  gap: 0.1rem;
  justify-content: center;
  justify-items: center;
  width: 3.3rem;
  padding: 0.15rem 0 0.25rem;
  border-radius: 6px;
  font-size: 1rem;
  line-height: 1.1;
}

.week button[aria-pressed="true"] {
  background: #ffffff20;
}

.week .shells {
  gap: 1px;
  font-size: 0.7rem;
}

.shells {
  display: flex;
  flex-wrap: wrap;
  gap: 0 1.4rem;
  justify-content: center;
  margin: 0;
  padding: 0;
  color: var(--dim);
  font-size: 1rem;
}

.shells > * {
  display: flex;
  gap: 0.35rem;
  align-items: center;
}

.shells > :not(.earned) svg {
  opacity: 0.35;
}

.shells .earned {
  color: var(--lamp);
}

.pearls {
  display: inline-flex;
  gap: 0.15rem;
}

.pearl {
  flex: none;
  width: 0.7em;
  height: 0.7em;
  border: 1px solid;
  border-radius: 50%;
  opacity: 0.5;
}

.pearl.earned {
  background: radial-gradient(circle at 35% 30%, #fff 25%, #b9d4ea);
  opacity: 1;
}

.measure {
  color: var(--dim);
  font-style: italic;
}

.toolbar {
  display: flex;
}

.toolbar button {
  font-size: 1rem;
}

dialog.help {
  width: min(52rem, 100vw - 2rem);
  max-width: none;
  background: #222642;
  color: var(--cream);
  font-size: 1.1rem;
  line-height: 1.45;
}

.help h2 {
  font-size: 1.4rem;
}

.help h2,
.help strong {
  color: var(--lamp);
}

.help li + li {
  margin-top: 0.5rem;
}

.help kbd,
.choices kbd {
  border: 1px solid var(--dim);
  background: none;
  color: var(--cream);
  font: 700 0.85rem/1.4 system-ui, sans-serif;
}

@media (width < 76rem) {
  main > footer {
    grid-template-columns: 13rem minmax(0, 48rem) 13rem;
    column-gap: 1rem;
  }

  .story {
    min-height: 13.9rem;
  }
}

/* A small window or a short phone makes room for the caption by closing up everything else. */
@media (width < 60rem) and (height >= 34rem) and (orientation: landscape),
  (height < 48rem) and (orientation: portrait) {
  main {
    gap: 0.3rem;
    padding-block: 0.3rem;
  }

  h1 {
    font-size: 1.1rem;
  }

  main > header {
    gap: 0 0.4rem;
  }

  main > footer {
    grid-template-columns: 11rem minmax(0, 48rem) 11rem;
    row-gap: 0.2rem;
  }

  .story [role="status"] p {
    font-size: 0.95rem;
    line-height: 1.25;
  }

  .week button {
    width: 2.75rem;
  }

  .pad {
    grid-template-rows: auto 2.75rem 2.75rem;
  }

  .pad h2,
  .pad button {
    font-size: 0.85rem;
  }
}

/* On a narrow screen the caption goes above the pads, which sit under the players' thumbs. */
@media (width < 60rem) and (orientation: portrait) {
  main {
    grid-template-rows: auto minmax(9rem, 50vw) 1fr;
    padding-inline: 0.4rem;
  }

  main > header {
    justify-content: center;
  }

  main > footer {
    grid-template: 1fr auto / 1fr 1fr;
    column-gap: 0.8rem;
  }

  .story {
    grid-area: 1 / 1 / 2 / 3;
  }

  .week button {
    width: 2.75rem;
  }

  .pad h2,
  .pad button {
    font-size: 0.8rem;
  }
}

/* Once the drawing is as small as it can be, it's the caption that gives way to the keys. */
@media (height < 39rem) and (orientation: portrait) {
  main {
    grid-template-rows: auto minmax(9rem, 1fr) auto;
    row-gap: 0.1rem;
  }

  main > footer {
    grid-template-rows: minmax(0, 13.9rem) auto;
    min-height: 16.5rem;
  }

  .story {
    gap: 0.15rem;
    min-height: 0;
  }

  /* These close up, to leave the words as much as they can. */
  .choices {
    gap: 0.15rem 0.5rem;
  }

  .choices button {
    padding-inline: 0.5rem;
  }

  .choices,
  .choices button,
  .choices label,
  .story .shells {
    font-size: 0.85rem;
    line-height: 1.15;
  }
}

/* On a phone that's held sideways, the pads go on either side of the drawing. */
@media (height < 34rem) and (orientation: landscape) {
  :root {
    font-size: 12px;
  }

  main {
    grid-template: auto minmax(12rem, 1fr) auto / 13rem minmax(0, 1fr) 13rem;
    row-gap: 0.2rem;
  }

  main > footer {
    display: contents;
  }

  main > header { grid-area: 1 / 1 / 2 / 4 }
  .pad-left { grid-area: 2 / 1 }
  .sheet { grid-area: 2 / 2 }
  .pad-right { grid-area: 2 / 3 }
  .pad { align-content: center }

  .story {
    grid-area: 3 / 1 / 4 / 4;
    min-height: 10.3rem;
  }
}
