.shelf {
  display: grid;
  gap: 8px;
  padding: 12px;
  border: 2px solid transparent;
  border-radius: 14px;
}

.shelf.in-hand {
  border-color: var(--ink);
  background: #fffdf8;
}

header,
label {
  display: flex;
  align-items: center;
  justify-content: space-between;
  gap: 6px;
}

h2 {
  display: flex;
  align-items: center;
  gap: 8px;
  margin: 0;
  font-size: 1.1rem;
}

.step {
  display: grid;
  place-items: center;
  width: 22px;
  height: 22px;
  border-radius: 50%;
  background: var(--ink);
  color: var(--paper);
  font: 700 0.8rem var(--font-sans);
}

.down {
  margin-right: auto;
  color: var(--muted-foreground);
}

.coat {
  color: var(--ink);
}

.bottles,
.choices {
  display: grid;
  grid-auto-flow: column;
  grid-auto-columns: 1fr;
}

.bottle {
  display: grid;
  justify-items: center;
  gap: 0;
  padding: 8px 0 6px;
  border-radius: 10px;
  line-height: 1.25;
}

.bottle svg {
  width: 36px;
  height: 63px;
  margin-bottom: 4px;
  font: 700 13px var(--font-sans);
  transition: transform 0.2s;
}

.bottle[aria-pressed="true"] {
  background: var(--well);
}

.bottle[aria-pressed="true"] svg {
  transform: rotate(-14deg) scale(1.08);
}

.choices {
  padding: 3px;
  border-radius: 10px;
  background: var(--well);
}

.choices button {
  display: flex;
  align-items: center;
  justify-content: center;
  gap: 4px;
  min-height: 30px;
  border-radius: 8px;
  font-size: 0.85rem;
}

.choices button[aria-pressed="true"] {
  background: white;
  box-shadow: 0 1px 3px rgb(60 40 10 / 0.3);
  font-weight: 600;
}

.choices :global(svg) {
  width: 17px;
  height: 17px;
}

.papers {
  display: grid;
  grid-template-columns: repeat(7, 1fr);
  gap: 8px;
  padding: 3px;
}

.swatch {
  width: 100%;
  max-width: 44px;
  min-height: 0;
  aspect-ratio: 1;
  border-radius: 50%;
  box-shadow: 0 1px 2px rgb(40 20 0 / 0.45);
  transition: transform 0.15s;
}

.swatch:hover {
  transform: scale(1.1);
}

.swatch[aria-pressed="true"] {
  box-shadow: 0 0 0 2px var(--paper), 0 0 0 4px var(--ink);
}

.stocks {
  display: flex;
  gap: 9px;
}

.stocks .swatch {
  width: 36px;
  border-radius: 3px;
  aspect-ratio: 7 / 5;
}
