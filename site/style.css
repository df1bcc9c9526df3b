@import "stet/look";

@palette { color: #c9a86a }

:root {
  --night: #14110f;
  --paper: #f1e7d0;
  --faded: #b3a78e;
  --rose: #ec9aa2;
  --radius: 2px;
  --font-sans: "Iowan Old Style", "Palatino Linotype", Palatino, Georgia, "Liberation Serif", serif;
  --font-heading: var(--font-sans);
  --font-size: 17px;
}

html,
body {
  background: var(--night);
  color-scheme: dark;
}

/* The picture shouldn't shift when the list of landforms appears. */
html { scrollbar-gutter: stable }

/* The picture is as large as it can be while the controls still fit beneath it. */
.theater {
  width: min(100%, max(30rem, (100dvh - 5rem) * 1.6));
  margin-inline: auto;
  padding-top: 0.75rem;
  background: none;
  color: var(--paper);
}

.theater :is(h1, h2, p, dl, dt) { margin: 0 }

.stage {
  position: relative;
  container-type: inline-size;
}

canvas {
  display: block;
  width: 100%;
  height: auto;
  touch-action: none;
  border-radius: 1.4cqw;
}

/* The lamp is dimmer toward the corners. */
.stage::after {
  content: "";
  position: absolute;
  inset: 0 0 auto;
  aspect-ratio: 1.6;
  border-radius: 1.4cqw;
  box-shadow: inset 0 0 9cqw rgb(20 14 8 / 0.55), inset 0 0 1cqw var(--night);
  pointer-events: none;
}

/* Title cards. They're sized by the picture, as if they were part of it. */

.title-card {
  position: relative;
  background: var(--night);
  outline: 3px double var(--faded);
  outline-offset: -0.55em;
  border-radius: 0.3em;
  text-align: center;
  text-wrap: balance;
  animation: fade-in 0.35s;
}

.title-card::before,
.title-card::after {
  content: "";
  position: absolute;
  left: calc(50% - 0.25em);
  width: 0.5em;
  height: 0.5em;
  rotate: 45deg;
  background: var(--paper);
  box-shadow: 0 0 0 0.14em var(--night);
}

.title-card::before { top: 0.23em }
.title-card::after { bottom: 0.23em }

@keyframes fade-in {
  from { opacity: 0 }
}

.opening {
  position: absolute;
  z-index: 1;
  top: 50%;
  left: 50.5%;
  translate: -50% -50%;
  width: 43%;
  display: grid;
  gap: 1.15em;
  justify-items: center;
  padding: 2.4em 2em;
  font-size: max(13px, 1.55cqw);
}

.opening h1 {
  font-size: 3.1em;
  font-style: italic;
  font-weight: 400;
  line-height: 1.02;
  letter-spacing: 0;
}

.billing,
.opening dt,
.gazetteer h3,
.year {
  text-transform: uppercase;
  letter-spacing: 0.16em;
}

.billing {
  font-size: 0.75em;
  color: var(--faded);
}

.opening dl {
  display: grid;
  grid-template-columns: repeat(3, 1fr);
  gap: 1em;
  padding-block: 0.9em;
  border-block: 1px solid rgb(179 167 142 / 0.4);
}

.opening dl div { display: block }
.opening dt { color: var(--rose); font-size: 0.85em }
.opening dd { margin: 0; line-height: 1.25 }
.opening .turn { display: none; color: var(--faded) }
.opening button { padding-inline: 2.4em; font-size: 1.1em }

.remarks {
  position: absolute;
  z-index: 1;
  inset: 2.2cqw 25% auto;
  display: grid;
  justify-items: center;
  pointer-events: none;
}

.remark {
  padding: 1.15em 1.6em;
  font-size: max(15px, 2.15cqw);
  line-height: 1.2;
}

.remark p { font-style: italic }

.remark small {
  display: block;
  margin-top: 0.35em;
  font-size: max(13px, 0.66em);
  color: var(--faded);
}

/* The strip beneath the picture. */

.controls,
.buttons {
  display: flex;
  flex-wrap: wrap;
  align-items: center;
  justify-content: center;
  gap: 0.25rem;
}

.controls {
  gap: 0.5rem 1rem;
  padding: 0.75rem;
}

.year {
  min-width: 8.2em;
  font-variant-numeric: tabular-nums lining-nums;
}

.pause { min-width: 7em }

.controls progress {
  flex: 1 1 4rem;
  width: auto;
  height: 3px;
}

/* The list of landforms. */

.gazetteer {
  padding: 1.5rem 0.75rem 4rem;
  text-align: center;
}

.gazetteer h2 {
  font-size: 2rem;
  font-style: italic;
  font-weight: 400;
}

.gazetteer h3 {
  margin: 2.5rem 0 0;
  font-size: 1rem;
  font-weight: 400;
  color: var(--rose);
}

.summary { color: var(--faded) }

.gazetteer ol {
  display: grid;
  grid-template-columns: repeat(auto-fit, minmax(15rem, 1fr));
  gap: 0 1.5rem;
  margin-top: 1.5rem;
  padding: 0;
  list-style: none;
}

.gazetteer li {
  margin: 0;
  border-top: 1px solid rgb(179 167 142 / 0.25);
}

.gazetteer button {
  display: grid;
  align-content: start;
  justify-content: start;
  gap: 0;
  width: 100%;
  height: 100%;
  padding: 0.6rem 0.4rem;
  text-align: left;
  white-space: normal;
}

.gazetteer strong { font-size: 1.15rem; font-style: italic; font-weight: 400 }
.gazetteer span { color: var(--faded); font-size: 0.95rem }
.gazetteer button:is(:hover, [aria-current="true"]) strong { color: var(--rose) }

/* On a phone that's held upright, the cards go beneath the picture. On its side, they shrink. */
@container (width < 46rem) {
  .opening h1 { font-size: 2.3em }

  @media (orientation: portrait) {
    .opening {
      position: relative;
      inset: auto;
      translate: none;
      width: auto;
      margin: 0.5rem;
      font-size: 15px;
    }

    .remarks {
      position: static;
      align-content: center;
      min-height: 9rem;
    }

    .opening .turn { display: block }
    .opening + .remarks { min-height: 0 }
    .remark { font-size: 19px }
  }

  @media (orientation: landscape) {
    .opening {
      width: min(90%, 28rem);
      gap: 0.5em;
      padding-block: 1.4em;
    }

    .opening dl { padding-block: 0.4em }
    .remarks { inset: 0.5cqw 14% auto }
    .remark { padding-block: 0.9em }

    /* At the end their faces are high on their mountains, so the cards fit between them. */
    .remarks.ending { inset-inline: 24.5% 23% }
    .ending .remark { padding-inline: 1em }
  }
}
