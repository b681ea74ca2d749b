@import "stet/look";

@palette { color: #eeb33c; gray: warm }

:root {
  --cream: #f8edd3;
  --gold: #eeb33c;
  --font-heading: Superclarendon, Rockwell, "DejaVu Serif", Georgia, serif;
  --font-size: 14px;
}

body {
  background: radial-gradient(ellipse at 38% 30%, #3d1820, #170b10 80%) fixed;
}

/* The layouts at the end of this file place the poster and the panel, and give their widths. */
.circus {
  display: flex;
  align-items: center;
  min-height: 100dvh;
  background: none;
  color: var(--cream);
}

.poster {
  flex: none;
  aspect-ratio: 4 / 3;
  box-shadow: 0 10px 50px rgb(0 0 0 / 0.6);
  cursor: crosshair;
  touch-action: none;
  user-select: none;
}

.poster canvas {
  position: absolute;
  inset: 0;
  width: 100%;
  height: 100%;
  pointer-events: none;
}

/* The nib and its legend show that the poster has the focus. */
.poster:not(:has(.nib)) { outline: none; }

.nib {
  position: absolute;
  box-sizing: content-box;
  aspect-ratio: 1;
  border: 3px solid #1b2a4a;
  border-radius: 50%;
  outline: 2px solid white;
  translate: -50% -50%;
  pointer-events: none;
}

.nib.down { border-color: #c8202f; background: #c8202f; }

.legend {
  position: absolute;
  inset: 0 0 auto;
  max-width: none;
  margin: 0;
  padding: 2px 8px;
  background: #1b2a4a;
  text-align: center;
  pointer-events: none;
}

.panel {
  /* Under the poster, the panel has as many columns as fit. */
  --panel-columns: repeat(auto-fit, minmax(280px, 1fr));

  position: relative;
  display: grid;
  gap: 14px;
}

/* These words are centered and keep changing, and the browser would scroll to hold them still. */
.panel p { overflow-anchor: none; }

.panel h2 {
  display: flex;
  align-items: center;
  gap: 10px;
  margin: 0 0 8px;
  color: var(--gold);
  font: bold 11px var(--font-heading);
  letter-spacing: 0.12em;
  text-transform: uppercase;
}

.panel h2::after { content: ""; flex: 1; border-top: 3px double rgb(238 179 60 / 0.35); }

.buttons { display: flex; gap: 6px; }
.buttons button { flex: auto; padding-inline: 8px; }

.tools button { flex: 1; flex-direction: column; gap: 2px; padding-block: 6px; }

/* Its height is fixed, so that the buttons below don't move as the words change. */
.ringmaster {
  display: grid;
  place-items: center;
  height: 96px;
  margin: 0;
  padding: 0 16px;
  border-radius: 6px;
  outline: 3px double #c8202f;
  outline-offset: -7px;
  background: var(--cream);
  color: #2b1715;
  font: italic 16px/1.25 Georgia, "Liberation Serif", serif;
  text-align: center;
  text-wrap: balance;
}

/* The padding gives a finger more to hit, and the margin takes that room back. */
.retouching h2 label {
  display: flex;
  align-items: center;
  gap: 8px;
  margin-block: -8px;
  padding-block: 8px;
  color: inherit;
  font: inherit;
}

.retouching h2 input { margin: 0; font-size: 14px; }

/* There's room for two lines, so that the buttons below don't move. */
.picked { align-content: center; height: 36px; margin: 0; font-size: 13px; line-height: 1.2; }
.picked strong { color: var(--gold); }

.inks { display: flex; justify-content: space-between; padding: 2px 4px; }

.inks button {
  width: 32px;
  height: 32px;
  min-height: 0;
  border: 2px solid rgb(248 237 211 / 0.6);
  border-radius: 50%;
}

.inks [aria-pressed="true"] { box-shadow: 0 0 0 2px #170b10, 0 0 0 5px var(--cream); }

.commute { display: grid; gap: 5px; margin: 0; padding: 0; }
.commute li { display: flex; align-items: center; gap: 3px; margin: 0; }
.commute .stage { flex: 1; padding-left: 6px; white-space: nowrap; }
.commute .count { flex: none; width: 32px; font: bold 14px var(--font-heading); text-align: right; }

.stop {
  padding: 1px 7px;
  border-radius: 10px;
  background: rgb(248 237 211 / 0.08);
  color: #cdbba5;
  font-size: 12px;
}

.stop[aria-current="step"] { background: var(--gold); color: #2b1715; box-shadow: 0 0 12px var(--gold); }

.spotlight { display: flex; align-items: center; gap: 8px; height: 54px; margin-top: 8px; }
.spotlight p { flex: 1; margin: 0; font-size: 13px; line-height: 1.3; }
.spotlight strong { color: var(--gold); }
.spotlight button { width: 100px; padding-inline: 0; }

.printer { display: grid; gap: 8px; }
.printer input { width: 100%; font-size: 12.5px; text-overflow: ellipsis; }
.printer button { width: 100%; }

/* A high-contrast theme drops backgrounds and shadows, which are all that these have to show. */
@media (forced-colors: active) {
  .inks button, .stop[aria-current="step"], .nib { forced-color-adjust: none; }
  .inks button { border-color: CanvasText; }
  .inks button:focus-visible { outline: 2px dashed Highlight; outline-offset: 6px; }
  .inks [aria-pressed="true"] { box-shadow: 0 0 0 2px Canvas, 0 0 0 5px CanvasText; }
  .stop[aria-current="step"] { background: CanvasText; color: Canvas; box-shadow: none; }
}

/* A touch screen's buttons have larger words, and here there's no margin for them to spill into. */
@media (width <= 640px) {
  .buttons button { padding-inline: 4px; }
}

/*
 * Just one of three layouts applies, and each is given whole:
 *
 *   Beside  in a window that's wider than it's tall, from a width of 568px
 *   Strip   in a narrower one of that shape
 *   Below   in an upright or square window
 *
 * 568px is a small phone held sideways. Beside the panel, that leaves the poster 244px, and
 * src/tests/screens.tests asks for 240. A query can't read a variable, so if the panel gets wider,
 * raise each 568px by as much, along with the sizes in that test and in README.md.
 *
 * Beside the panel or above its strip, the gap is never under 16px, since a browser gives the poster
 * a touch that only just misses it.
 */

/* Beside. The poster is as large as both the width and the height allow, and stays in view. */
@media (orientation: landscape) and (width >= 568px) {
  .circus {
    --panel-width: 290px;
    --panel-gap: 20px;
    --side-margin: 20px;
    --top-margin: 16px;
    --spare-width: 0px;
    --room-across: calc(
      100vw - var(--panel-width) - var(--panel-gap) - 2 * var(--side-margin) - var(--spare-width)
    );
    --room-down: calc(100dvh - 2 * var(--top-margin));

    justify-content: center;
    gap: var(--panel-gap);
    padding: var(--top-margin) var(--side-margin);
  }

  .poster {
    position: sticky;
    inset-block: var(--top-margin);
    width: min(var(--room-across), var(--room-down) * 4 / 3);
  }

  .panel { flex: none; width: var(--panel-width); }
}

/* Beside, on a phone. The margins give way to the poster, and two pixels are left unused. */
@media (orientation: landscape) and (568px <= width <= 640px) {
  .circus { --panel-gap: 16px; --side-margin: 8px; --spare-width: 2px; }
}

/*
 * Beside, where the panel has to scroll. The poster starts at the top, and not level with the
 * panel's middle. 780px is a little over the panel's height and its margins, which come to about
 * 770px with a mouse, so it should grow when the panel does.
 */
@media (orientation: landscape) and (width >= 568px) and (height <= 780px) {
  .poster { align-self: start; }
}

/*
 * Strip. A swipe on the poster draws, so the page stays still and the panel scrolls by itself. A
 * poster that's 88dvh wide is 66dvh high, which leaves the strip 71px of a 280px screen.
 */
@media (orientation: landscape) and (width < 568px) {
  .circus {
    --side-margin: 8px;

    flex-direction: column;
    justify-content: start;
    gap: 16px;
    height: 100dvh;
    padding: 8px 0 0;
  }

  .poster { position: relative; width: min(100% - 2 * var(--side-margin), 88dvh); }

  .panel {
    flex: 1;
    grid-template-columns: var(--panel-columns);
    width: 100%;
    padding: 0 10px 16px;
    overflow-y: auto;
  }
}

/* Below. The poster takes the whole width, and scrolls with the panel. */
@media (orientation: portrait) {
  .circus { flex-direction: column; justify-content: start; gap: 12px; padding: 8px; }
  .poster { position: relative; width: 100%; }

  .panel {
    flex: none;
    grid-template-columns: var(--panel-columns);
    width: 100%;
    padding: 0 6px 16px;
  }
}
