@import "stet/look";

@palette { color: #eeb33c; gray: warm }

:root {
  --cream: #f8edd3;
  --gold: #eeb33c;
  --font-heading: Superclarendon, Rockwell, "DejaVu Serif", Georgia, serif;
  --font-size: 14px;
}

body {
  background: radial-gradient(ellipse at 38% 30%, #3d1820, #170b10 80%) fixed;
}

.circus {
  display: flex;
  justify-content: center;
  align-items: center;
  gap: 20px;
  min-height: 100dvh;
  padding: 16px 20px;
  background: none;
  color: var(--cream);
}

.poster {
  position: relative;
  flex: none;
  width: min(100vw - 350px, (100dvh - 32px) * 4 / 3);
  aspect-ratio: 4 / 3;
  box-shadow: 0 10px 50px rgb(0 0 0 / 0.6);
  cursor: crosshair;
  touch-action: none;
  user-select: none;
}

.poster canvas {
  position: absolute;
  inset: 0;
  width: 100%;
  height: 100%;
  pointer-events: none;
}

@media (max-aspect-ratio: 1), (max-width: 640px) {
  .circus { flex-direction: column; justify-content: start; gap: 12px; padding: 8px; }
  .poster { width: 100%; }
}
