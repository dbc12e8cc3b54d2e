.wide-dialog {
  width: min(920px, 100vw - 20px);
  max-width: none;
  background: var(--sheet);
}

header {
  display: flex;
  align-items: center;
  justify-content: space-between;
}

h2 {
  margin: 0;
  font: 700 1.5rem var(--font-heading);
}
