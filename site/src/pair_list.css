.pairs {
  display: grid;
  grid-template: "title list fill" / auto minmax(0, 1fr) auto;
  align-items: center;
  gap: 4px 12px;
}

h2 {
  grid-area: title;
  margin: 0;
  font: italic 1.05rem/1.1 var(--font-heading);
  letter-spacing: 0;
}

.fill {
  grid-area: fill;
  background: var(--sheet);
}

ul {
  grid-area: list;
  display: grid;
  grid-template-columns: repeat(10, minmax(0, 1fr));
  gap: 4px;
  margin: 0;
  padding: 0;
  list-style: none;
}

li { margin: 0 }

.pair {
  display: grid;
  justify-items: center;
  gap: 1px;
  width: 100%;
  padding: 4px 0 2px;
  border: 1px solid var(--rule);
  border-radius: 8px;
  background: var(--sheet);
  cursor: pointer;
  touch-action: manipulation;
}

.pair:hover { border-color: var(--pencil) }

.pair[aria-pressed="true"] {
  border-color: var(--primary);
  background: var(--primary);
  color: var(--primary-foreground);
}

.pair.clashing {
  border-color: var(--destructive);
  background: var(--destructive-soft);
  color: var(--destructive);
}

.pair.clashing[aria-pressed="true"] { background: var(--destructive); color: var(--sheet) }

.flag { width: 0.85em; height: 0.85em }

.icons {
  display: flex;
  align-items: center;
  gap: 4px;
  font-size: 1rem;
}

.count {
  font-size: 0.7rem;
  line-height: 1.2;
  white-space: nowrap;
}

/* These widths are in ems too, since larger words need the extra rows sooner. */
@media (max-width: 1000px), (max-width: 62.5em) {
  .pairs { grid-template: "title fill" "list list" / minmax(0, 1fr) auto }
}

@media (max-width: 760px), (max-width: 47.5em) {
  ul { grid-template-columns: repeat(5, minmax(0, 1fr)) }
  .icons { gap: 2px; font-size: 0.9rem }
}

@media (width < 20em) {
  ul { grid-template-columns: repeat(auto-fill, minmax(3.6rem, 1fr)) }
}

/* The look lets a pressed button keep its own colors, so both of them have to be set here. */
@media (forced-colors: active) {
  ul { gap: 6px }
  .pair { position: relative }
  .pair:focus-visible { outline: 3px solid CanvasText; outline-offset: 1px }

  .pair[aria-pressed="true"], .pair.clashing[aria-pressed="true"] {
    forced-color-adjust: none;
    border-color: Highlight;
    background: Highlight;
    color: HighlightText;
  }

  .clashing::after {
    content: "";
    position: absolute;
    inset: -1px;
    border: 3px dashed;
    border-radius: inherit;
  }

  .fill[aria-disabled="true"] { border-color: GrayText; color: GrayText; opacity: 1 }
}
