@import "stet/look";

@palette { color: #f0b545 }

:root {
  --font-sans: "Iowan Old Style", "Palatino Linotype", Palatino, Georgia, "Liberation Serif", serif;
  --font-heading: var(--font-sans);
  --night: #171a2e;
  --cream: #f7efdc;
  --dim: #b9b4c4;
  --lamp: #f6c453;
  color-scheme: dark;
}

/* These are the sizes in a wide window. The layouts at the end of this file change them. */
:root {
  --page-gap: 0.6rem;
  --page-margins: 0.5rem 0.7rem;
  --title-type: 1.25rem;
  --header-gaps: 0.3rem 1.5rem;
  --day-width: 3.3rem;
  --footer-gaps: 0.8rem 1.5rem;
  --pad-width: 14rem;
  --pad-heading-type: 1.05rem;
  --key-height: 3.2rem;
  --key-type: 0.9rem;
  --words-type: 1.1rem;
  --words-leading: 1.35;

  /* A caption has room for its heading, a row of choices and its longest words. Those take four
     lines across a wide window, and six in a narrower column, or eight in the closed-up type. */
  --wide-caption: 10.9rem;
  --narrow-caption: 13.9rem;
  --caption-height: var(--wide-caption);
}

body {
  background: var(--night);
  color: var(--cream);
}

main {
  display: grid;
  grid-template: auto minmax(12rem, 1fr) auto / minmax(0, 1fr);
  gap: var(--page-gap);
  height: 100dvh;
  padding-block: var(--page-margins);
  padding-inline: 1rem;
}

/* These only hold the focus, and aren't controls. */
main:focus,
.help h2:focus,
.choices:focus {
  outline: none;
}

h1 {
  font-size: var(--title-type);
  font-style: italic;
  font-weight: 400;
}

/* The drawing is as large as it can be while keeping its shape. */
.sheet {
  container-type: size;
  display: grid;
  place-items: center;
}

canvas {
  width: min(100cqw, 200cqh);
  height: min(50cqw, 100cqh);
  border-radius: 4px;
  background: var(--cream);
  box-shadow: 0 4px 30px #0009;
}

main > footer {
  display: grid;
  grid-template-columns: var(--pad-width) minmax(0, 48rem) var(--pad-width);
  gap: var(--footer-gaps);
  justify-content: center;
}

/* The words have no say in the caption's size, so nothing jumps as they change. Each layout gives
   it room for the longest, and they scroll if a wider font needs more. */
.story {
  contain: size;
  display: grid;
  grid-template-rows: minmax(0, 1fr) auto;
  gap: 0.3rem;
  min-height: var(--caption-height);
  text-align: center;
}

.story [role="status"] {
  overflow-y: auto;
}

.story h2 {
  color: var(--lamp);
  font-size: 1.2rem;
  letter-spacing: 0;
  line-height: 1.2;
}

.story [role="status"] p {
  margin-top: 0.15rem;
  font-size: var(--words-type);
  line-height: var(--words-leading);
  text-wrap: pretty;
}

.choices {
  display: flex;
  flex-wrap: wrap;
  gap: 0.4rem 1.2rem;
  align-items: center;
  justify-content: center;
  min-height: 2.4rem;
  font-size: 1rem;
}

.choices button,
.choices label {
  font-size: 1.05rem;
}

button.primary {
  background: var(--lamp);
  color: var(--night);
  font-weight: 700;
}

/* A pad is laid out like the keys that it stands for. */
.pad {
  display: grid;
  grid-template:
    "name name name" auto
    ". whisper ." var(--key-height)
    "back thump on" var(--key-height)
    / 1fr 1.15fr 1fr;
  gap: 0.25rem;
  align-content: start;
  text-align: center;
}

.pad-left { --player: #ff8f80 }
.pad-right { --player: #8dbaff }

/* A long name mustn't push the keys down or apart. */
.pad h2 {
  contain: inline-size;
  grid-area: name;
  color: var(--player);
  font-size: var(--pad-heading-type);
  letter-spacing: 0;
  white-space: nowrap;
}

.pad button {
  display: grid;
  gap: 0;
  place-content: center;
  padding: 0;
  border: 1px solid var(--player);
  border-bottom-width: 4px;
  border-radius: 8px;
  color: var(--cream);
  font-size: var(--key-type);
  line-height: 1.15;
  text-align: center;
  touch-action: none;
  user-select: none;
}

.pad kbd {
  all: unset;
  font: 700 1.1rem/1.2 system-ui, sans-serif;
}

.pad button.idle {
  opacity: 0.55;
}

.pad button.due,
.pad button:active {
  background: color-mix(in srgb, var(--player) 40%, transparent);
}

.move-thump { grid-area: thump }
.move-whisper { grid-area: whisper }
.move-back { grid-area: back }
.move-on { grid-area: on }

main > header {
  display: flex;
  flex-wrap: wrap;
  gap: var(--header-gaps);
  align-items: center;
  justify-content: space-between;
}

.week {
  display: flex;
  gap: 0.2rem;
}

.week button {
  display: grid;
  gap: 0.1rem;
  justify-content: center;
  justify-items: center;
  width: var(--day-width);
  padding: 0.15rem 0 0.25rem;
  border-radius: 6px;
  font-size: 1rem;
  line-height: 1.1;
}

.week button[aria-pressed="true"] {
  background: #ffffff20;
}

/* The best that a day has earned, under its name. */
.day-shells {
  display: flex;
  flex-wrap: wrap;
  gap: 1px;
  justify-content: center;
  color: var(--dim);
  font-size: 0.7rem;
}

/* The list of what a win has earned, and what it missed. */
.prizes {
  display: flex;
  flex-wrap: wrap;
  gap: 0 1.4rem;
  justify-content: center;
  margin: 0;
  padding: 0;
  color: var(--dim);
  font-size: 1rem;
}

.day-shells > *,
.prizes > li {
  display: flex;
  gap: 0.35rem;
  align-items: center;
}

/* In both, a shell is lit if it's been earned. */
:is(.day-shells, .prizes) .earned {
  color: var(--lamp);
}

:is(.day-shells, .prizes) > :not(.earned) svg {
  opacity: 0.35;
}

.pearls {
  display: inline-flex;
  gap: 0.15rem;
}

.pearl {
  flex: none;
  width: 0.7em;
  height: 0.7em;
  border: 1px solid;
  border-radius: 50%;
  opacity: 0.5;
}

.pearl.earned {
  background: radial-gradient(circle at 35% 30%, #fff 25%, #b9d4ea);
  opacity: 1;
}

.measure {
  color: var(--dim);
  font-style: italic;
}

.toolbar {
  display: flex;
}

.toolbar button {
  font-size: 1rem;
}

dialog.help {
  width: min(52rem, 100vw - 2rem);
  max-width: none;
  background: #222642;
  color: var(--cream);
  font-size: 1.1rem;
  line-height: 1.45;
}

.help h2 {
  font-size: 1.4rem;
}

.help h2,
.help strong {
  color: var(--lamp);
}

.help li + li {
  margin-top: 0.5rem;
}

.help kbd,
.choices kbd {
  border: 1px solid var(--dim);
  background: none;
  color: var(--cream);
  font: 700 0.85rem/1.4 system-ui, sans-serif;
}

/* No screen has more than one of these four layouts, and a wide window has none. */

/* 1. A middling window, such as 1024 by 768. */
@media (60rem <= width < 76rem) and (height >= 34rem) {
  :root {
    --footer-gaps: 0.8rem 1rem;
    --pad-width: 13rem;
    --caption-height: var(--narrow-caption);
  }
}

/* 2. A small window, such as 800 by 600. It closes up everything else to make room for the
   caption. */
@media (width < 60rem) and (height >= 34rem) and (orientation: landscape) {
  :root {
    --page-gap: 0.3rem;
    --page-margins: 0.3rem;
    --title-type: 1.1rem;
    --header-gaps: 0 0.4rem;
    --day-width: 2.75rem;
    --footer-gaps: 0.2rem 1rem;
    --pad-width: 11rem;
    --pad-heading-type: 0.85rem;
    --key-height: 2.75rem;
    --key-type: 0.85rem;
    --words-type: 0.95rem;
    --words-leading: 1.25;
    --caption-height: var(--narrow-caption);
  }
}

/* 3. An upright phone or tablet, such as 390 by 844. The caption goes above the pads, which sit
   under the players' thumbs. */
@media (width < 60rem) and (orientation: portrait) {
  :root {
    --day-width: 2.75rem;
    --footer-gaps: 0.8rem;
    --pad-heading-type: 0.8rem;
    --key-type: 0.8rem;
    --caption-height: var(--narrow-caption);
  }

  main {
    grid-template-rows: auto minmax(9rem, 50vw) 1fr;
    padding-inline: 0.4rem;
  }

  main > header {
    justify-content: center;
  }

  main > footer {
    grid-template: 1fr auto / 1fr 1fr;
  }

  .story {
    grid-area: 1 / 1 / 2 / 3;
  }

  /* A shorter one, such as 360 by 640, closes up as a small window does. */
  @media (height < 48rem) {
    :root {
      --page-gap: 0.3rem;
      --page-margins: 0.3rem;
      --title-type: 1.1rem;
      --header-gaps: 0 0.4rem;
      --footer-gaps: 0.2rem 0.8rem;
      --key-height: 2.75rem;
      --words-type: 0.95rem;
      --words-leading: 1.25;
    }

    /* On the shortest, such as 360 by 550, the drawing is as small as it can be, so it's the
       caption that gives way to the keys. */
    @media (height < 39rem) {
      main {
        grid-template-rows: auto minmax(9rem, 1fr) auto;
        row-gap: 0.1rem;
      }

      /* This leaves room for the pads, a heading, a line of words, and two rows of a touch
         screen's choices. */
      main > footer {
        grid-template-rows: minmax(0, var(--caption-height)) auto;
        min-height: 16.5rem;
      }

      .story {
        gap: 0.15rem;
        min-height: 0;
      }

      /* These close up, to leave the words as much as they can. */
      .choices {
        gap: 0.15rem 0.5rem;
      }

      .choices button {
        padding-inline: 0.5rem;
      }

      .choices,
      .choices button,
      .choices label,
      .prizes {
        font-size: 0.85rem;
        line-height: 1.15;
      }
    }
  }
}

/* 4. A phone that's held sideways, such as 640 by 360. The pads go beside the drawing. */
@media (height < 34rem) and (orientation: landscape) {
  :root {
    --pad-width: 13rem;

    /* The caption runs right across, with just room for its heading, four lines and the choices. */
    --caption-height: 10.3rem;
    font-size: 12px;
  }

  main {
    grid-template-columns: var(--pad-width) minmax(0, 1fr) var(--pad-width);
    row-gap: 0.2rem;
  }

  main > footer {
    display: contents;
  }

  main > header { grid-area: 1 / 1 / 2 / 4 }
  .pad-left { grid-area: 2 / 1 }
  .sheet { grid-area: 2 / 2 }
  .pad-right { grid-area: 2 / 3 }
  .story { grid-area: 3 / 1 / 4 / 4 }
  .pad { align-content: center }
}
