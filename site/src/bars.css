.bar {
  z-index: 1;
  display: flex;
  align-items: center;
  gap: 8px;
}

button {
  border: 1px solid rgb(255 255 255 / 0.22);
  background: rgb(10 40 38 / 0.7);
  color: inherit;
  box-shadow: none;
}

button:hover:enabled {
  background: rgb(52 110 103 / 0.9);
}

button.bright:enabled {
  border-color: transparent;
  background: #ffd75e;
  color: var(--ink);
}

button.bright:hover:enabled {
  background: #ffe48f;
}

.counts {
  margin: 0 6px 0 auto;
  font-size: 0.85rem;
  white-space: nowrap;
  opacity: 0.8;
  font-variant-numeric: tabular-nums;
}

.hint {
  flex: 1;
  margin: 0;
  text-align: center;
  font: italic 1.1rem / 1.15 var(--font-heading);
}

.wetness {
  display: flex;
  gap: 6px;
  margin: 0;
  padding: 0;
  list-style: none;
}

.wetness li {
  margin: 0;
  padding: 3px 10px;
  border-radius: 14px;
  color: var(--ink);
  font-size: 0.85rem;
  white-space: nowrap;
}

.wetness .dry {
  outline: 1px dashed rgb(255 255 255 / 0.4);
  color: inherit;
}
