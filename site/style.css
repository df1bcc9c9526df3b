@import "stet/look";

@palette { color: #c9a86a }

:root {
  --night: #14110f;
  --paper: #f1e7d0;
  --faded: #b3a78e;
  --rose: #ec9aa2;
  --radius: 2px;
  --font-sans: "Iowan Old Style", "Palatino Linotype", Palatino, Georgia, "Liberation Serif", serif;
  --font-heading: var(--font-sans);
  --font-size: 17px;
}

html,
body {
  background: var(--night);
}

/* The picture is as large as it can be while the controls still fit beneath it. */
.theater {
  width: min(100%, max(30rem, (100dvh - 5rem) * 1.6));
  margin-inline: auto;
  padding-top: 0.75rem;
  background: none;
  color: var(--paper);
}

.stage {
  position: relative;
  container-type: inline-size;
}

canvas {
  display: block;
  width: 100%;
  height: auto;
  touch-action: none;
  border-radius: 1.4cqw;
}
