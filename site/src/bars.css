.bar {
  z-index: 1;
  display: flex;
  align-items: center;
  gap: 8px;
}

button {
  border: 1px solid rgb(255 255 255 / 0.22);
  background: rgb(10 40 38 / 0.7);
  color: inherit;
  box-shadow: none;
}

button:hover:enabled {
  background: rgb(52 110 103 / 0.9);
}

button.bright:enabled {
  border-color: transparent;
  background: #ffd75e;
  color: var(--ink);
}

button.bright:hover:enabled {
  background: #ffe48f;
}

/* Long counts take a second line, so that they never push a button along or onto a new row. */
.counts {
  flex: 1;
  margin: 0 6px 0 0;
  font-size: 0.85rem;
  line-height: 1.2;
  text-align: end;
  opacity: 0.8;
  font-variant-numeric: tabular-nums;
}

.counts span {
  white-space: nowrap;
}

/* The bars never change their height, so the card never moves under the hand. */
.hint {
  display: grid;
  flex: 1;
  align-items: center;
  height: 2.3em;
  margin: 0;
  text-align: center;
  font: italic 1.05rem / 1.15 var(--font-heading);
}

.wetness {
  display: flex;
  align-items: center;
  height: 36px;
  gap: 6px;
  margin: 0;
  padding: 0;
  list-style: none;
}

.wetness li {
  margin: 0;
  padding: 3px 10px;
  border-radius: 14px;
  color: var(--ink);
  font-size: 0.85rem;
  white-space: nowrap;
}

.wetness .dry {
  outline: 1px dashed rgb(255 255 255 / 0.4);
  color: inherit;
}

@container table (width < 880px) {
  .label {
    display: none;
  }

  .wetness li {
    display: grid;
    padding: 3px 8px;
    border-radius: 8px;
    font-size: 0.75rem;
    line-height: 1.2;
  }

  .counts {
    font-size: 0.75rem;
  }
}

@container table (width < 640px) {
  .bar {
    flex-wrap: wrap;
    gap: 6px;
  }

  .hint {
    order: 1;
    flex-basis: 100%;
    font-size: 0.95rem;
  }

  .new {
    margin-left: auto;
  }

  .wetness {
    flex-basis: 100%;
    justify-content: center;
  }

  .counts {
    margin: 0;
    text-align: start;
  }
}

/* A finger's buttons are larger, and have to close up to share a row. */
@container table (width < 360px) {
  .bar {
    column-gap: 4px;
  }
}

@media (height < 400px) {
  .bar {
    row-gap: 3px;
  }
}
