.note {
  container-type: inline-size;
  display: grid;
  place-content: center;
  justify-items: center;
  width: 100%;
  max-width: 52px;
  height: 38px;
  margin-inline: auto;
  border: 1px solid var(--pencil);
  border-radius: 6px;
  background: var(--sheet);
  color: var(--foreground);
  font: 700 0.68rem/1.1 var(--font-sans);
}

.signs {
  display: flex;
  align-items: center;
  font-size: 1rem;
}

.word { font-size: min(1em, 30cqi) }

.is-worked_out { font-style: italic; font-weight: 400 }

.is-noted {
  border-color: var(--primary);
  background: var(--primary);
  color: var(--primary-foreground);
}

.is-clashing {
  border-color: var(--destructive);
  background: var(--destructive);
  color: var(--sheet);
}

/* A note is solid, and one that clashes has a dashed frame, as other trouble does. */
@media (forced-colors: active) {
  .is-noted {
    forced-color-adjust: none;
    border-color: CanvasText;
    background: CanvasText;
    color: Canvas;
  }

  .is-clashing { border-color: Canvas; outline: 3px dashed CanvasText; outline-offset: -1px }
}
