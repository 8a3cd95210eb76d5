.stage {
  position: relative;
  width: min(100cqw, 140cqh);
  aspect-ratio: 7 / 5;
}

.sheets,
canvas,
svg {
  position: absolute;
  inset: 0;
  width: 100%;
  height: 100%;
}

.sheets {
  box-shadow: 0 1px 2px rgb(0 0 0 / 0.4), 0 14px 36px rgb(0 15 15 / 0.45);
  transform-origin: 50% 100%;
  transition: transform 0.4s ease-in-out, box-shadow 0.4s ease-in-out;
  pointer-events: none;
}

.sheets.tipped {
  transform: perspective(1800px) translateY(-5%) rotateX(-27deg) rotateZ(-1.5deg) scale(0.86);
  box-shadow: 0 1px 2px rgb(0 0 0 / 0.2), 0 -30px 70px rgb(0 15 15 / 0.5);
}

/* This reaches 210 of the card's units past each of its edges, as easel.stet expects. */
#air {
  inset: -28% -20%;
  width: 140%;
  max-width: none;
  height: 156%;
}

@media (prefers-reduced-motion: reduce) {
  .sheets.tipped {
    transform: none;
  }
}

#glue {
  opacity: 0.85;
}

svg {
  cursor: crosshair;
  touch-action: none;
}

.glue-preview {
  fill: none;
  stroke-linecap: round;
  stroke-linejoin: round;
  opacity: 0.45;
}

.glue-preview.pressing {
  opacity: 0.85;
}

.aim .area {
  fill: rgb(140 140 140 / 0.1);
  stroke: rgb(128 128 128 / 0.8);
  stroke-width: 2;
  stroke-dasharray: 3 9;
  stroke-linecap: round;
}

.aim .sweep {
  stroke-width: 10;
  stroke-linecap: round;
  opacity: 0.7;
}
