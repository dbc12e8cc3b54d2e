.guide {
  display: flex;
  align-items: center;
  gap: 6px 16px;
  min-height: 58px;
  padding: 5px 10px 5px 16px;
  border: 1px solid var(--rule);
  border-radius: var(--radius);
  background: var(--sheet);
  transition: background-color 0.25s;
}

.hinting {
  border-color: #d99a1c;
  background: light-dark(#fff1c7, #40371f);
}

.won {
  border-color: var(--success);
  background: var(--success-soft);
}

p {
  flex: 1;
  margin: 0;
  font: 1.05rem/1.3 var(--font-heading);
}

.buttons {
  display: flex;
  gap: 4px;
}

/* The button keeps its size as its words change, so that it can be pressed again in place. */
.hint { min-width: 9.2rem }

@media (max-width: 760px) {
  .guide { gap: 8px; padding: 6px 6px 6px 10px; box-shadow: 0 0 14px #0003 }
  p { font-size: 0.92rem; line-height: 1.25 }
  .buttons { flex-direction: column; align-items: end; align-self: end }
  .hint { width: 4.6rem; min-width: 0; padding-inline: 4px; line-height: 1.1; white-space: normal }
  .hint :global(svg) { display: none }
}
