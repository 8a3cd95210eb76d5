.help {
  --gap: 28px;
  width: min(94vw, 720px);
  max-width: none;
}

p {
  margin: 0 0 12px;
}
