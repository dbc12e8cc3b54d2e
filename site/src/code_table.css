.house {
  position: relative;
  padding: 10px 10px 0;
}

/* The chimney. */
.house::before {
  content: "";
  position: absolute;
  top: 0;
  right: 16%;
  width: 26px;
  height: 20px;
  border-top: 5px solid #5f4a40;
  background: #8b6a58;
}

.roof {
  height: 28px;
  margin-inline: -10px;
  border-bottom: 4px solid #0003;
  background:
    radial-gradient(circle at 50% 0, #0000 7px, #0002 7.5px 8.5px, #0000 9px) 0 0 / 16px 12px,
    var(--roof);
  clip-path: polygon(22px 0, calc(100% - 22px) 0, 100% 100%, 0 100%);
}

table {
  width: 100%;
  margin: 0;
  border-collapse: collapse;
  table-layout: fixed;
}

th, td {
  height: auto;
  padding: 0;
  border: 0;
  background: none;
  text-align: center;
  vertical-align: middle;
}

th:first-child {
  width: 10.5rem;
  padding-inline: 0.75rem 0.25rem;
  text-align: start;
}

thead, tbody { background: var(--wall) }

thead th {
  padding-block: 4px 2px;
  color: var(--foreground);
  font: 700 0.95rem var(--font-heading);
}

thead th:first-child {
  font-style: italic;
  font-weight: 400;
}

tbody tr { border-top: 1px solid light-dark(#0000000f, #ffffff10) }

tbody th {
  color: var(--foreground);
  font: 1.05rem var(--font-heading);
}

.blind {
  display: block;
  width: 100%;
  padding: 3px 2px;
  border-radius: 6px;
  outline-offset: -2px;
  cursor: pointer;
  touch-action: manipulation;
  user-select: none;
}

.blind[aria-disabled="true"] { opacity: 1; cursor: default }

.blind svg {
  display: block;
  width: 100%;
  height: clamp(40px, min(5.3vh, 4vw), 60px);
  overflow: visible;
  transition: scale 0.15s;
}

@media (hover: hover) {
  .blind:not([aria-disabled="true"]):hover svg { scale: 1.07 }
}

tbody tr > * { transition: opacity 0.2s, background-color 0.2s }
tbody .aside > * { opacity: 0.45 }
tbody .aside > :is(:hover, :focus-within) { opacity: 1 }

.compared { background: light-dark(#fbf0da, #4a4456) }
.compared th { box-shadow: inset 3px 0 var(--primary-text) }

.counted {
  background: light-dark(#fffdf5, #625a73);
  box-shadow: inset 0 2px #d99a1c, inset 0 -2px #d99a1c;
}

.target .blind {
  box-shadow: inset 0 0 0 3px #e0561f;
  animation: beckon 0.9s ease-in-out 3;
}

@keyframes beckon {
  50% { background: #e0561f55 }
}

.unseen { background: light-dark(#4b5d3a30, #0005) }
.unseen svg { opacity: 0.4 }

tbody .twin { background: var(--destructive-soft) }
.twin th { color: var(--destructive) }

tfoot { border-top: 5px solid light-dark(#b59b7b, #57506a) }
tfoot .aside { opacity: 0.3 }

tfoot th {
  color: var(--ink);
  font-size: 0.78rem;
  font-weight: 600;
  line-height: 1.125rem;
  white-space: nowrap;
}

.verb { font-weight: 400 }

.said {
  float: right;
  display: flex;
  flex-direction: row-reverse;
  align-items: center;
  gap: 2px;
}

.said.is-kept { color: var(--success) }
.said.is-broken { color: var(--destructive) }

.tally {
  padding-inline: 0.45em;
  border-radius: 4px;
  background: var(--paint);
  color: white;
  line-height: 1.0625rem;
}

.seen {
  position: relative;
  margin-inline: 2px;
  border-radius: 7px;
  background: color-mix(in srgb, var(--paint) 22%, transparent);
  color: var(--ink);
  font-size: 0.66rem;
  font-weight: 700;
  line-height: 0.875rem;
}

@media (max-width: 520px), (761px <= width <= 1000px) {
  .house { padding-inline: 4px }
  .roof { margin-inline: -4px }
  th:first-child { width: 6.2rem; padding-inline: 0.4rem 2px }
  tbody th { font-size: 0.84rem; line-height: 1.1 }
  tbody th :global(.message-name) { display: flex; align-items: center; white-space: normal }

  /* A remark goes under its speaker's name. The room is kept for it, so that the page holds still. */
  tfoot th { height: 1.6875rem; font-size: 0.72rem; line-height: 0.75rem }
  .said { float: none; flex-direction: row }
  .tally { line-height: 0.8125rem }
}

/* Forced colors take away tints and shadows. These marks differ in shape, so they can be combined. */
@media (forced-colors: active) {
  .counted { background: Highlight }
  :is(.counted, .target) svg { scale: 0.75 }
  .blind { position: relative }

  .target .blind::after {
    content: "";
    position: absolute;
    inset: -1px;
    border: 6px double CanvasText;
  }

  .target.counted .blind::after { border-color: HighlightText }

  /* The fill stops short of the row's edges, where a twin has its frame. */
  .compared th {
    forced-color-adjust: none;
    background: linear-gradient(Highlight 0 0) center / 100% calc(100% - 12px) no-repeat;
    box-shadow: none;
    color: HighlightText;
  }

  .twin { outline: 3px dashed CanvasText; outline-offset: -3px }
  .twin th { text-decoration: underline wavy }

  /* The ring is outside the marks, and has two tones so that it shows next to any blind. */
  .blind:focus-visible {
    forced-color-adjust: none;
    z-index: 1;
    border-color: Canvas;
    outline: 3px solid CanvasText;
    outline-offset: 0;
    box-shadow: 0 0 0 6px Canvas;
  }
}
