.cards {
  display: grid;
  grid-template-columns: repeat(auto-fit, minmax(max(228px, 14.25rem), 1fr));
  gap: 10px;
}

.neighbor {
  padding: 8px 5px 5px;
  border: 1px solid var(--rule);
  border-top: 4px solid var(--paint);
  border-radius: var(--radius);
  background: var(--sheet);
}

.asked {
  border-color: var(--paint);
  background: light-dark(#fff1c7, #40371f);
}

header {
  display: flex;
  align-items: center;
  gap: 8px;
  padding: 0 3px 5px 5px;
}

header > div { flex: 1 }

h2 {
  margin: 0;
  font-family: var(--font-heading);
  font-size: 1.1rem;
  letter-spacing: 0;
  line-height: 1.15;
}

.sees {
  margin: 0;
  color: var(--ink);
  font-size: 0.78rem;
  font-weight: 600;
  line-height: 1.3;
  white-space: nowrap;
}

.peek {
  gap: 3px;
  margin-inline-start: -10px;
  padding-inline: 4px;
  color: var(--ink);
}

ul {
  display: grid;
  gap: 2px;
  margin: 0;
  padding: 0;
  list-style: none;
}

li { margin: 0 }

.remark {
  position: relative;
  display: block;
  width: 100%;
  padding: 2px 5px;
  border-radius: 6px;
  outline-offset: -2px;
  font: 0.86rem/1.3 var(--font-heading);
  text-align: start;
  cursor: pointer;
}

.remark em {
  display: inline-block;
  padding-inline-end: 16px;
  font-size: 0.95rem;
}

.remark:hover, .remark.related { background: color-mix(in srgb, var(--paint) 11%, transparent) }
.remark.lit { box-shadow: inset 0 0 0 2px var(--paint) }

.verdict {
  position: absolute;
  right: 6px;
  bottom: 4px;
  display: flex;
}

.is-kept { color: var(--muted-foreground) }
.is-kept .verdict { color: var(--success) }

.remark.is-broken {
  background: var(--destructive-soft);
  color: var(--destructive);
}

/* With fewer neighbors, the cards have room for larger words. */
@media (min-width: 1100px) {
  .cards:not(:has(.neighbor-4)) .remark { padding-block: 4px; font-size: 1rem }
  .cards:not(:has(.neighbor-4)) em { display: block; font-size: 1.05rem }
}

/* On a phone the cards scroll sideways, which keeps all of them next to the table. */
@media (max-width: 760px) {
  .cards {
    grid: auto / auto-flow clamp(256px, 16rem, 100%);
    overflow-x: auto;
    scroll-snap-type: x proximity;
  }

  .neighbor { scroll-snap-align: center }
  .remark { padding-block: 4px }
}

/* Forced colors take away tints and shadows. The extra room is for the outlines. */
@media (forced-colors: active) {
  .cards { padding: 4px }
  ul { gap: 6px }
  .asked { outline: 4px solid Highlight }
  .remark:focus-visible { outline: 3px solid CanvasText; outline-offset: 1px }

  /* The look lets a pressed button keep its own colors, so both of them have to be set here. */
  .remark.lit, .peek[aria-pressed="true"] {
    forced-color-adjust: none;
    background: Highlight;
    box-shadow: none;
    color: HighlightText;
  }

  .remark.lit .verdict { color: inherit }

  .is-broken::after {
    content: "";
    position: absolute;
    inset: -1px;
    border: 3px dashed;
    border-radius: inherit;
  }
}
