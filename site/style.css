@import "stet/look";

@palette { color: #e9a83f; gray: warm }

:root {
  --font-sans: "Iowan Old Style", "Palatino Linotype", Palatino, Georgia, "Liberation Serif", serif;
  --font-heading: var(--font-sans);
  --font-size: 17px;
  --notebook-width: 340px;
  --cream: #f6ecd4;
}

body {
  display: grid;
  align-items: center;
  min-height: 100dvh;
  background: radial-gradient(120% 90% at 30% 0%, #3b3029, #211b1b) fixed;
}

/* The canvas is three wide by two high, and as large as the window's height allows. */
main {
  display: grid;
  grid-template: "header notebook" auto "yard notebook" 1fr
    / minmax(0, max(600px, (100dvh - 180px) * 1.5)) var(--notebook-width);
  gap: 10px 20px;
  justify-content: center;
  width: 100%;
  min-height: min(100dvh, 640px);
  padding: 14px 20px;
  color: var(--cream);
  background: none;
}

main > header {
  grid-area: header;
  display: flex;
  align-items: center;
  gap: 4px;
}

h1 {
  margin: 0 auto 0 0;
  font-size: 1.6rem;
  font-style: italic;
  font-weight: 500;
}

main > header button[aria-pressed]:not(:hover) { background: none; }

.yard {
  grid-area: yard;
  position: relative;
}

.clock {
  position: absolute;
  inset: 10px 4% auto auto;
  margin: 0;
  padding: 2px 14px;
  font-size: 1.1rem;
  font-variant-numeric: lining-nums tabular-nums;
  color: var(--cream);
  background: rgb(33 27 27 / 0.78);
  border-radius: 1em;
  pointer-events: none;

  strong { margin-inline-end: 0.3em; color: inherit; }
  &.low { color: #fff; background: #b3301e; }
}

canvas {
  display: block;
  width: 100%;
  aspect-ratio: 3 / 2;
  cursor: crosshair;
  touch-action: none;
  user-select: none;
  border-radius: 12px;
  box-shadow: 0 10px 40px rgb(0 0 0 / 0.45);
}

.below {
  display: flex;
  gap: 10px 28px;
  align-items: start;
  padding: 10px 4px 0;
}

/* Its height is fixed, so that the yard doesn't shift under the pointer as the words change. */
.advice { height: 4em; line-height: 1.3; }
.advice p { margin: 0; }
.advice button { min-height: 0; margin-bottom: 2px; padding-block: 3px; }

.by-touch { display: none; }

@media (hover: none) {
  .by-touch { display: inline; }
  .by-mouse { display: none; }
}

.coach { font-size: 0.95rem; font-style: italic; color: #cdbd9f; }
.forecast { font-size: 1.15rem; }
.outlook-good { color: #cfe89a; }
.outlook-fair { color: #ffd878; }
.outlook-poor { color: #cdbd9f; }
.outlook-calm { color: var(--cream); }
.outlook-harmful { color: #ff9680; }

/* The button's row stays when the button goes, so that nothing shifts at sunset. */
.bag {
  display: grid;
  grid-template-rows: auto 32px;
  gap: 3px;
  margin-inline-start: auto;

  button { min-height: 0; padding-block: 0; }
}

.tally {
  display: flex;
  gap: 20px;
  margin: 0;
  text-align: center;
  white-space: nowrap;

  div { display: flex; flex-direction: column-reverse; }
  dd { margin: 0; font-size: 1.6rem; line-height: 1.15; font-variant-numeric: lining-nums tabular-nums; }
  dt { font-size: 0.85rem; font-style: italic; color: #cdbd9f; }
}

dialog.paper {
  width: min(31rem, 100vw - 24px);
  color: #3a3026;
  background: #f6eed8;
  border: 0;

  h2 { font-size: 1.7rem; font-style: italic; font-weight: 500; outline: none; }
  p { color: inherit; }

  /* The buttons stay in view if the rest has to scroll. */
  footer { position: sticky; bottom: 0; background: inherit; box-shadow: 0 16px 0 24px #f6eed8; clip-path: inset(-6px -24px -24px); }
}

dialog::backdrop {
  background: rgb(20 14 20 / 0.35);
  backdrop-filter: none;
}

dialog.help {
  width: min(48rem, 100vw - 24px);

  ul { padding-inline-start: 1.2em; }
  li { margin-block: 0.3em; }
}

.visitors {
  display: grid;
  gap: 3px;
  padding: 0;

  li { display: flex; gap: 12px; align-items: center; margin: 0; }
  svg { flex: none; width: 34px; }
  p { margin: 0; }
}

dialog.ending {
  width: min(35rem, 100vw - 24px);

  > * + * { margin-top: 0.6rem; }
  h3 { font-size: 1.15rem; font-style: italic; font-weight: 500; }
}

.days {
  display: grid;
  grid-template-columns: auto 1fr;
  gap: 0 14px;
  padding: 6px 12px;
  background: rgb(255 214 110 / 0.3);
  border-radius: 8px;

  dt { font-size: inherit; font-weight: 700; color: inherit; }
  dd { margin: 0; }
}

.best { font-style: italic; }
dialog.ending > .best + .best { margin-top: 0; }

.toasts { --toasts-inset: 14dvh 0 auto 0; margin-inline: auto; }
.toast { color: #3a3026; background: #ffd878; border: 0; font-size: 1.15rem; }
.toast button { color: inherit; }

/* In a narrow window, the notebook goes under the yard. */
@media (width < 900px) {
  main {
    grid-template: "header" "yard" "notebook" / minmax(0, max(420px, (100dvh - 110px) * 1.5));
    align-self: start;
    padding: 8px 12px 24px;
  }
}

@media (width < 600px) {
  h1 { font-size: 1.3rem; }
  canvas { aspect-ratio: 1; }
  .below { flex-direction: column; align-items: stretch; gap: 4px; }
  .advice { height: 5.2em; }
  .forecast, .clock { font-size: 1.02rem; }
  .bag { grid-template-rows: auto 44px; gap: 6px; margin: 0; }
  .tally { justify-content: space-around; }
  dialog.ending { padding-inline: 16px; font-size: 0.9rem; }
}

/* Where the header is tight, the buttons keep their words only for a screen reader. */
@media (width < 660px), (900px <= width < 1040px), (height < 560px) {
  main > header button span { position: absolute; clip-path: inset(50%); width: 1px; overflow: hidden; }
}
