.desk {
  display: grid;
  grid-template:
    "header header"
    "picture table"
    "guidance guidance"
    "talk talk"
    / minmax(0, 1fr) minmax(0, 1fr);
  gap: 10px 22px;
  max-width: 1320px;
  margin-inline: auto;
  padding: 10px 22px 22px;
}

header {
  grid-area: header;
  display: flex;
  align-items: center;
  gap: 6px;
}

h1 {
  margin: 0 auto 0 0;
  font-size: 1.7rem;
  letter-spacing: 0;
}

.choose {
  margin-inline-end: 8px;
  background: var(--sheet);
  font: 600 1rem var(--font-heading);
}

.picture {
  grid-area: picture;
  position: relative;
  min-height: 400px;
  overflow: hidden;
  border-radius: 14px;
  outline: none;
  box-shadow: 0 0 0 1px var(--rule);
}

/* The picture takes its height from the table, so that the page holds still when it changes. */
.picture > :global(*) {
  position: absolute;
  inset: 0;
}

.table { grid-area: table }
.guidance { grid-area: guidance }
.talk { grid-area: talk }
