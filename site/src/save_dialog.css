.save {
  width: min(94vw, 920px, 140dvh - 280px);
  min-width: min(94vw, 340px);
  max-width: none;
}

canvas {
  display: block;
  width: 100%;
  height: auto;
  box-shadow: 0 1px 2px rgb(0 0 0 / 0.25), 0 8px 24px rgb(50 30 0 / 0.2);
}

footer p {
  margin: auto auto auto 0;
}
