.message-name {
  font-weight: 600;
  white-space: nowrap;
}

.message-name :global(svg) {
  display: inline;
  flex: none;
  width: 1.05em;
  height: 1.05em;
  margin-inline-end: 0.25em;
  vertical-align: -0.15em;
}

.pair-icons {
  display: inline-flex;
  gap: 2px;
}
