@import "stet/look";

@palette { color: #d92d4b; gray: warm }

:root {
  --paper: #fbf6ec;
  --well: #efe6d4;
  --ink: #2b2630;
  --mat: #1d5550;
  --font-heading: "Iowan Old Style", "Palatino Linotype", Palatino, Georgia, serif;
  --radius: 10px;
}

.studio {
  display: grid;
  grid-template: "title table" auto "tray table" 1fr / 320px 1fr;
  height: 100dvh;
  min-height: 330px;
  background: var(--paper);
  color: var(--ink);
}

.title {
  grid-area: title;
  padding: 18px 22px 8px;
}

.title p {
  margin: 4px 0 0;
  color: var(--muted-foreground);
}

h1 {
  margin: 0;
  font-size: 1.7rem;
  white-space: nowrap;
}

h1 em {
  font-weight: 400;
}

.tray {
  grid-area: tray;
  display: grid;
  align-content: start;
  gap: 2px;
  padding: 4px 8px 8px;
  overflow-y: auto;
}

/* The table is a cutting mat, with a fine grid and a bolder line at every fifth square. */
.table {
  grid-area: table;
  container: table / inline-size;
  min-height: 0;
  display: grid;
  grid-template: auto 1fr auto / minmax(0, 1fr);
  gap: min(14px, 1.5dvh);
  padding: min(14px, 1.5dvh) min(28px, 2.5vw);
  overflow: clip;
  color: #eef7f2;
  background:
    radial-gradient(ellipse at 45% 35%, rgb(255 255 255 / 0.09), rgb(0 0 0 / 0.25)),
    linear-gradient(rgb(255 255 255 / 0.09) 1px, transparent 0) 0 0 / 120px 120px,
    linear-gradient(90deg, rgb(255 255 255 / 0.09) 1px, transparent 0) 0 0 / 120px 120px,
    linear-gradient(rgb(255 255 255 / 0.04) 1px, transparent 0) 0 0 / 24px 24px,
    linear-gradient(90deg, rgb(255 255 255 / 0.04) 1px, transparent 0) 0 0 / 24px 24px,
    var(--mat);
  user-select: none;
}

.spot {
  container-type: size;
  display: grid;
  place-items: center;
}

.table :focus-visible {
  outline: 2px solid #ffd75e;
  outline-offset: 2px;
}

/* This is clear of the bar under the card, and of Stet's notice that a save has failed. */
.toasts {
  --toasts-inset: auto 1rem 6rem auto;
}

/* A small phone that's held sideways has no room to spare, either across or down. */
@media (width < 740px) and (orientation: landscape) {
  .table {
    padding-inline: 6px;
  }
}

@media (height < 400px) {
  .table {
    gap: 4px;
    padding-block: 4px;
  }
}

/* On an upright or narrow screen the tray goes under the table. */
@media (width < 900px) and (orientation: portrait), (width < 660px) {
  .studio {
    display: block;
    height: auto;
    min-height: 100dvh;
  }

  .title {
    padding: 10px 16px;
  }

  h1 {
    font-size: 1.4rem;
  }

  .table {
    gap: 6px;
  }

  .spot {
    aspect-ratio: 7 / 5;
    max-height: max(50dvh, 180px);
    width: 100%;
  }

  .tray {
    grid-template-columns: repeat(auto-fit, minmax(290px, 1fr));
    align-items: start;
    padding-top: 8px;
  }
}

/* If there's room, the card stays in sight while the tray scrolls. */
@media (width < 900px) and (orientation: portrait) and (height >= 700px) {
  .table {
    position: sticky;
    top: 0;
    z-index: 1;
  }
}
