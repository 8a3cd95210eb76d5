.help {
  --gap: 28px;
  width: min(94vw, 720px);
  max-width: none;
}

p {
  margin: 0 0 12px;
}

/* Got it has the focus, and would otherwise scroll the start of the help out of sight. */
footer {
  position: sticky;
  bottom: -24px;
  margin-block: 0 -24px;
  padding-block: 12px 24px;
  background: inherit;
}
