.portrait {
  flex: none;
  width: 36px;
  height: 36px;
  border-radius: 50%;
}

.skin-fair { --skin: #f4cfb0 }
.skin-olive { --skin: #d49e6f }
.skin-deep { --skin: #96603d }

.look-bun { --hair: #a9a5ad }
.look-bob { --hair: #33282b }
.look-curls { --hair: #6d3a22 }
.look-beard { --hair: #eee9e1 }

.backdrop { fill: color-mix(in srgb, var(--paint) 28%, white) }
.coat { fill: var(--paint) }
.skin { fill: var(--skin) }
.hair { fill: var(--hair) }

.features, .smile, .glasses { fill: none; stroke: #33231c; stroke-linecap: round }
.features { stroke-width: 1.9 }
.smile { stroke-width: 1 }
.glasses { stroke-width: 0.7 }
