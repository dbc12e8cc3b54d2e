.help {
  display: flex;
  flex-wrap: wrap;
  gap: 8px 36px;
}

section {
  flex: 3 1 320px;
  margin: 0;
}

.keys { flex: 2 1 260px }

h3, p {
  margin: 0 0 0.6em;
  font-family: var(--font-heading);
  font-size: 1.08rem;
  line-height: 1.4;
}

h3 {
  margin-bottom: 0.1em;
  font-size: 1.2rem;
}

.legend {
  display: flex;
  justify-content: space-around;
  margin: 12px 0;
  padding: 10px 0 6px;
  border-radius: var(--radius);
  background: var(--wall);
  list-style: none;
}

.legend li {
  display: grid;
  justify-items: center;
  margin: 0;
  font-size: 0.85rem;
}

.legend li:has(:global(.note)) { min-width: 52px }

.legend svg {
  width: 44px;
  overflow: visible;
}
