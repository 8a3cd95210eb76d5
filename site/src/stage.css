.stage {
  position: relative;
  width: min(100cqw, 140cqh);
  aspect-ratio: 7 / 5;
}

.sheets,
canvas,
svg {
  position: absolute;
  inset: 0;
  width: 100%;
  height: 100%;
}

.sheets {
  box-shadow: 0 1px 2px rgb(0 0 0 / 0.4), 0 14px 36px rgb(0 15 15 / 0.45);
  transform-origin: 50% 100%;
  transition: transform 0.4s ease-in-out, box-shadow 0.4s ease-in-out;
  pointer-events: none;
}

.sheets.tipped {
  transform: perspective(1800px) translateY(-5%) rotateX(-27deg) rotateZ(-1.5deg) scale(0.86);
  box-shadow: 0 1px 2px rgb(0 0 0 / 0.2), 0 -30px 70px rgb(0 15 15 / 0.5);
}

/* This reaches 210 of the card's units past each of its edges, as easel.stet expects. */
#air {
  inset: -28% -20%;
  width: 140%;
  max-width: none;
  height: 156%;
}

@media (prefers-reduced-motion: reduce) {
  .sheets.tipped {
    transform: none;
  }
}

#glue {
  opacity: 0.85;
}

svg {
  cursor: crosshair;
  touch-action: none;
}

/* Chromium rings a drawing that's been clicked, and only the keyboard needs that. */
svg:focus:not(:focus-visible) {
  outline: none;
}
