.outlook {
  display: grid;
  grid-template: auto 1fr auto / minmax(0, 1fr);
  background: var(--sheet);
  animation: arrive 0.3s;

  /* This has room for most captions, so that the tabs hold still as they change. */
  min-height: 300px;
}

@keyframes arrive {
  from { opacity: 0 }
}

header {
  display: flex;
  align-items: center;
  gap: 6px;
  min-height: 46px;
  padding: 5px 10px;
}

header :global(h2) {
  flex: 1;
  margin: 0;
  color: var(--ink, inherit);
  font: 700 1.1rem/1.1 var(--font-heading);
}

.panel {
  display: grid;
  grid-template: minmax(130px, 1fr) auto / minmax(0, 1fr);
  margin: 0;
  padding: 0;
  outline-offset: -2px;
}

.caption {
  margin: 0;
  padding: 2px 10px 6px;
  background: var(--gardens);
  color: #2b2620;
  font: italic 0.98rem/1.25 var(--font-heading);
  text-align: center;
}

.messages {
  display: flex;
  gap: 0;
  width: 100%;
  margin: 0;
}

.messages :global([role="tab"]) {
  flex: 1 1 auto;
  justify-content: center;
  gap: 4px;
  padding-inline: 4px;
  font: 600 0.9rem var(--font-heading);
}

/* Without room for all the names, only the message that's showing has one. */
@media (max-width: 38.75em), (761px <= width <= 78.75em) {
  .messages :global([aria-selected="false"]) span {
    position: absolute;
    width: 1px;
    overflow: hidden;
    clip-path: inset(50%);
  }
}

@media (max-width: 32.5em), (761px <= width <= 62.5em) {
  header { gap: 4px; padding-inline: 6px }
  header :global(h2) { font-size: 0.95rem }
  header :global(button) { padding-inline: 4px }
  .caption { font-size: 0.88rem }
}

/* With large text, the buttons go under the heading. */
@media (width < 20em), (761px <= width < 42em) {
  header { flex-wrap: wrap; justify-content: end }
  header :global(h2) { flex-basis: calc(100% - 40px) }
}

/* The focus has to show against the picture, and against the tab that's selected. */
@media (forced-colors: active) {
  .panel { padding: 4px }

  .messages :global([aria-selected="true"]:focus-visible) {
    outline: 3px solid HighlightText;
    outline-offset: -6px;
  }
}
