@import "stet/look";

@palette { color: #f0b545 }

:root {
  --font-sans: "Iowan Old Style", "Palatino Linotype", Palatino, Georgia, "Liberation Serif", serif;
  --font-heading: var(--font-sans);
  --night: #171a2e;
  --cream: #f7efdc;
  --dim: #b9b4c4;
  --lamp: #f6c453;
  color-scheme: dark;
}

body {
  background: var(--night);
  color: var(--cream);
}

main {
  display: grid;
  grid-template: auto minmax(16rem, 1fr) auto / minmax(0, 1fr);
  gap: 0.6rem;
  height: 100dvh;
  padding: 0.5rem 1rem 0.7rem;
}

h1 {
  font-size: 1.25rem;
  font-style: italic;
  font-weight: 400;
}

/* The drawing is as large as it can be while keeping its shape. */
.sheet {
  container-type: size;
  display: grid;
  place-items: center;
}

canvas {
  width: min(100cqw, 200cqh);
  height: min(50cqw, 100cqh);
  border-radius: 4px;
  background: var(--cream);
  box-shadow: 0 4px 30px #0009;
}
