h3 {
  margin: 14px 8px 2px;
}

.earlier {
  display: grid;
  grid-template-columns: repeat(4, minmax(0, 1fr));
  gap: 6px;
  margin: 0;
  padding: 0;
  list-style: none;
}

li {
  display: grid;
  margin: 0;
}

button.plain {
  padding: 8px;
  border-radius: 8px;
}

button.plain:hover {
  background: var(--well);
}

button.ghost {
  justify-self: end;
  margin-right: 8px;
}

canvas {
  display: block;
  width: 100%;
  height: auto;
  aspect-ratio: 7 / 5;
  box-shadow: 0 1px 4px rgb(50 30 0 / 0.35);
}

.unreadable {
  display: grid;
  place-items: center;
  aspect-ratio: 7 / 5;
  margin: 8px;
  background: var(--well);
  text-align: center;
}

@media (width < 700px) {
  .earlier {
    grid-template-columns: repeat(2, minmax(0, 1fr));
  }
}
