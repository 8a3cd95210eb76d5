.chooser {
  width: min(94vw, 900px);
  max-width: none;
}

/* If there's room, Cancel stays in sight while the cards scroll. */
@media (height >= 500px) {
  .chooser {
    display: flex;
    flex-direction: column;
  }

  /* The padding leaves room for a button's focus ring. */
  .offers {
    margin-inline: -4px;
    padding: 4px;
    overflow-y: auto;
  }
}

.patterns {
  display: grid;
  grid-template-columns: repeat(4, 1fr);
  gap: 6px;
}

.patterns button {
  display: grid;
  align-content: start;
  gap: 2px;
  padding: 8px;
  border-radius: 8px;
  text-align: start;
  white-space: normal;
}

.patterns button:hover {
  background: var(--well);
}

svg {
  width: 100%;
  height: auto;
  margin-bottom: 6px;
  box-shadow: 0 1px 4px rgb(50 30 0 / 0.35);
}

footer p {
  margin: auto auto auto 0;
}

@media (width < 700px) {
  .patterns {
    grid-template-columns: 1fr 1fr;
  }
}
