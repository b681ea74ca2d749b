@import "stet/look";

@palette { color: #eeb33c; gray: warm }

:root {
  --cream: #f8edd3;
  --gold: #eeb33c;
  --font-heading: Superclarendon, Rockwell, "DejaVu Serif", Georgia, serif;
  --font-size: 14px;
}

body {
  background: radial-gradient(ellipse at 38% 30%, #3d1820, #170b10 80%) fixed;
}

.circus {
  display: flex;
  justify-content: center;
  align-items: center;
  gap: 20px;
  min-height: 100dvh;
  padding: 16px 20px;
  background: none;
  color: var(--cream);
}

.poster {
  position: relative;
  flex: none;
  width: min(100vw - 350px, (100dvh - 32px) * 4 / 3);
  aspect-ratio: 4 / 3;
  box-shadow: 0 10px 50px rgb(0 0 0 / 0.6);
  cursor: crosshair;
  touch-action: none;
  user-select: none;
}

.poster canvas {
  position: absolute;
  inset: 0;
  width: 100%;
  height: 100%;
  pointer-events: none;
}

/* The nib and its legend show that the poster has the focus. */
.poster:not(:has(.nib)) { outline: none; }

.nib {
  position: absolute;
  box-sizing: content-box;
  aspect-ratio: 1;
  border: 3px solid #1b2a4a;
  border-radius: 50%;
  outline: 2px solid white;
  translate: -50% -50%;
  pointer-events: none;
}

.nib.down { border-color: #c8202f; background: #c8202f; }

.legend {
  position: absolute;
  inset: 0 0 auto;
  max-width: none;
  margin: 0;
  padding: 2px 8px;
  background: #1b2a4a;
  text-align: center;
  pointer-events: none;
}

.panel {
  position: relative;
  display: grid;
  flex: none;
  gap: 14px;
  width: 290px;
}

/* These words are centered and keep changing, and the browser would scroll to hold them still. */
.panel p { overflow-anchor: none; }

.panel h2 {
  display: flex;
  align-items: center;
  gap: 10px;
  margin: 0 0 8px;
  color: var(--gold);
  font: bold 11px var(--font-heading);
  letter-spacing: 0.12em;
  text-transform: uppercase;
}

.panel h2::after { content: ""; flex: 1; border-top: 3px double rgb(238 179 60 / 0.35); }

.buttons { display: flex; gap: 6px; }
.buttons button { flex: auto; padding-inline: 8px; }

.tools button { flex: 1; flex-direction: column; gap: 2px; padding-block: 6px; }

/* Its height is fixed, so that the buttons below don't move as the words change. */
.ringmaster {
  display: grid;
  place-items: center;
  height: 96px;
  margin: 0;
  padding: 0 16px;
  border-radius: 6px;
  outline: 3px double #c8202f;
  outline-offset: -7px;
  background: var(--cream);
  color: #2b1715;
  font: italic 16px/1.25 Georgia, "Liberation Serif", serif;
  text-align: center;
  text-wrap: balance;
}

/* The padding gives a finger more to hit, and the margin takes that room back. */
.retouching h2 label {
  display: flex;
  align-items: center;
  gap: 8px;
  margin-block: -8px;
  padding-block: 8px;
  color: inherit;
  font: inherit;
}

.retouching h2 input { margin: 0; font-size: 14px; }

/* There's room for two lines, so that the buttons below don't move. */
.picked { align-content: center; height: 36px; margin: 0; font-size: 13px; line-height: 1.2; }
.picked strong { color: var(--gold); }

.inks { display: flex; justify-content: space-between; padding: 2px 4px; }

.inks button {
  width: 32px;
  height: 32px;
  min-height: 0;
  border: 2px solid rgb(248 237 211 / 0.6);
  border-radius: 50%;
}

.inks [aria-pressed="true"] { box-shadow: 0 0 0 2px #170b10, 0 0 0 5px var(--cream); }

.commute { display: grid; gap: 5px; margin: 0; padding: 0; }
.commute li { display: flex; align-items: center; gap: 3px; margin: 0; }
.commute .stage { flex: 1; padding-left: 6px; white-space: nowrap; }
.commute .count { flex: none; width: 32px; font: bold 14px var(--font-heading); text-align: right; }

.stop {
  padding: 1px 7px;
  border-radius: 10px;
  background: rgb(248 237 211 / 0.08);
  color: #cdbba5;
  font-size: 12px;
}

.stop[aria-current="step"] { background: var(--gold); color: #2b1715; box-shadow: 0 0 12px var(--gold); }

.spotlight { display: flex; align-items: center; gap: 8px; height: 54px; margin-top: 8px; }
.spotlight p { flex: 1; margin: 0; font-size: 13px; line-height: 1.3; }
.spotlight strong { color: var(--gold); }
.spotlight button { width: 100px; padding-inline: 0; }

.printer { display: grid; gap: 8px; }
.printer input { width: 100%; font-size: 12.5px; text-overflow: ellipsis; }
.printer button { width: 100%; }

/* A high-contrast theme drops backgrounds and shadows, which are all that these have to show. */
@media (forced-colors: active) {
  .inks button, .stop[aria-current="step"], .nib { forced-color-adjust: none; }
  .inks button { border-color: CanvasText; }
  .inks button:focus-visible { outline: 2px dashed Highlight; outline-offset: 6px; }
  .inks [aria-pressed="true"] { box-shadow: 0 0 0 2px Canvas, 0 0 0 5px CanvasText; }
  .stop[aria-current="step"] { background: CanvasText; color: Canvas; box-shadow: none; }
}

/* A touch screen's buttons have larger words, and here there's no margin for them to spill into. */
@media (width <= 640px) {
  .buttons button { padding-inline: 4px; }
}

/* Beside the panel, the poster stays in view while that scrolls past. */
@media (orientation: landscape) and (width >= 568px) {
  .poster { position: sticky; inset-block: 16px; }

  @media (height <= 780px) {
    .poster { align-self: start; }
  }

  /* The gap is still wide, since a browser gives the poster a touch that only just misses it. */
  @media (width <= 640px) {
    .circus { gap: 16px; padding-inline: 8px; }
    .poster { width: min(100vw - 324px, (100dvh - 32px) * 4 / 3); }
  }
}

@media (orientation: portrait), (width < 568px) {
  .circus { flex-direction: column; justify-content: start; gap: 12px; padding: 8px; }
  .poster { width: 100%; }
  .panel { width: 100%; padding: 0 6px 16px; grid-template-columns: repeat(auto-fit, minmax(280px, 1fr)); }

  /* A swipe on the poster draws, so it leaves a strip of the screen for the panel to scroll in. */
  @media (orientation: landscape) {
    .circus { gap: 16px; height: 100dvh; padding: 8px 0 0; }
    .poster { width: min(100% - 16px, 88dvh); }
    .panel { flex: 1; overflow-y: auto; padding-inline: 10px; }
  }
}
