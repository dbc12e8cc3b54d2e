.notes { outline-offset: -2px }

th, td {
  height: 49px;
  padding: 0;
  border: 0;
  background: none;
  vertical-align: middle;
}

th > div {
  display: flex;
  align-items: center;
  justify-content: space-between;
  padding-inline: 0.75rem 0.25rem;
}

.title {
  display: flex;
  flex-wrap: wrap;
  align-items: center;
  gap: 0 6px;
  color: var(--foreground);
  font: italic 1.05rem/1.15 var(--font-heading);
}

.place {
  display: block;
  width: 100%;
  padding: 4px 2px;
  border-radius: 6px;
  outline-offset: -2px;
  cursor: pointer;
  touch-action: manipulation;
  user-select: none;
}

.place[aria-disabled="true"] { opacity: 1; cursor: default }

.close { background: var(--sheet) }

.invitation {
  color: var(--muted-foreground);
  font: italic 0.95rem/1.2 var(--font-heading);
  text-align: center;
  white-space: normal;
}

@media (max-width: 520px), (761px <= width <= 1000px) {
  th > div { padding-inline: 0.4rem 2px }
  .title { font-size: 0.9rem }
  .place { padding-inline: 1px }
}

@media (forced-colors: active) {
  .place { padding-inline: 3px; border: 0 }
  :is(.notes, .place):focus-visible { outline: 3px solid CanvasText; outline-offset: 0 }
}
