.cards {
  display: grid;
  grid-auto-columns: minmax(236px, 1fr);
  grid-auto-flow: column;
  gap: 10px;
  overflow-x: auto;
}

.neighbor {
  padding: 8px 5px 5px;
  border: 1px solid var(--rule);
  border-top: 4px solid var(--paint);
  border-radius: var(--radius);
  background: var(--sheet);
}

.asked {
  border-color: var(--paint);
  background: light-dark(#fff1c7, #40371f);
}

header {
  display: flex;
  align-items: center;
  gap: 8px;
  padding: 0 3px 5px 5px;
}

header > div { flex: 1 }

h2 {
  margin: 0;
  font-family: var(--font-heading);
  font-size: 1.1rem;
  letter-spacing: 0;
  line-height: 1.15;
}

.sees {
  margin: 0;
  color: var(--ink);
  font-size: 0.78rem;
  font-weight: 600;
  line-height: 1.3;
}

.peek {
  gap: 4px;
  padding-inline: 6px;
  color: var(--ink);
}

ul {
  display: grid;
  gap: 2px;
  margin: 0;
  padding: 0;
  list-style: none;
}

li { margin: 0 }

.remark {
  position: relative;
  display: block;
  width: 100%;
  padding: 3px 5px;
  border-radius: 6px;
  outline-offset: -2px;
  font: 0.88rem/1.3 var(--font-heading);
  text-align: start;
  cursor: pointer;
}

.remark em {
  display: block;
  font-size: 0.95rem;
}

.remark:hover, .remark.related { background: color-mix(in srgb, var(--paint) 11%, transparent) }
.remark.lit { box-shadow: inset 0 0 0 2px var(--paint) }

.verdict {
  position: absolute;
  right: 6px;
  bottom: 4px;
  display: flex;
}

.is-kept { color: var(--muted-foreground) }
.is-kept .verdict { color: var(--success) }

.remark.is-broken {
  background: var(--destructive-soft);
  color: var(--destructive);
}
