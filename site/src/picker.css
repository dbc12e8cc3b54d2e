h3 {
  margin: 0;
  font: 700 1.15rem var(--font-heading);
}

.streets {
  display: grid;
  grid-template-columns: repeat(auto-fit, minmax(190px, 1fr));
  gap: 14px;
}

.street {
  margin: 0;
  padding: 0 0 8px;
  overflow: hidden;
  border: 1px solid var(--rule);
  border-radius: var(--radius);
  background: var(--paper);
  text-align: center;
}

.street > svg {
  display: block;
  width: 100%;
  height: 62px;
  margin-bottom: 8px;
  border-bottom: 6px solid var(--gardens);
  background: linear-gradient(var(--sky), var(--horizon));
}

.street path { stroke: #6b4a35; stroke-width: 4 }

.street p {
  margin: 0;
  color: var(--muted-foreground);
  font-size: 0.85rem;
}

.codes {
  display: grid;
  grid-template-columns: repeat(5, 1fr);
  gap: 5px;
  padding: 8px 10px;
}

.codes a {
  border: 2px solid #fffaf0;
  border-radius: 3px;
  background: var(--cloth);
  box-shadow: 0 0 0 1px #6b5443;
  color: white;
  font: 700 0.95rem/34px var(--font-heading);
  text-decoration: none;
}

.codes a:hover { filter: brightness(1.12) }
.codes .is-begun { background: linear-gradient(var(--cloth) 72%, var(--lamplight) 0); line-height: 24px }
.codes .is-solved { background: linear-gradient(var(--cloth) 12%, var(--lamplight) 0); color: #3a2a1c }
.codes [aria-current] { box-shadow: 0 0 0 3px #e0561f }

/* These are little pictures of blinds, which forced colors would wipe out. */
@media (forced-colors: active) {
  .codes :is(.is-begun, .is-solved) { forced-color-adjust: none; outline-color: CanvasText }
}
