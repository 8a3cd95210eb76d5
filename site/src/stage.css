.stage {
  position: relative;
  width: min(100cqw, 140cqh);
  aspect-ratio: 7 / 5;
}

.sheets,
canvas,
svg {
  position: absolute;
  inset: 0;
  width: 100%;
  height: 100%;
}

.sheets {
  box-shadow: 0 1px 2px rgb(0 0 0 / 0.4), 0 14px 36px rgb(0 15 15 / 0.45);
}

#glue {
  opacity: 0.85;
}

svg {
  cursor: crosshair;
  touch-action: none;
}

.glue-preview {
  fill: none;
  stroke-linecap: round;
  stroke-linejoin: round;
  opacity: 0.45;
}

.glue-preview.pressing {
  opacity: 0.85;
}

.aim .area {
  fill: rgb(140 140 140 / 0.1);
  stroke: rgb(128 128 128 / 0.8);
  stroke-width: 2;
  stroke-dasharray: 3 9;
  stroke-linecap: round;
}

.aim .sweep {
  stroke-width: 10;
  stroke-linecap: round;
  opacity: 0.7;
}
