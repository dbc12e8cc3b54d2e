.window * { transition: transform 0.35s ease, fill 0.25s, opacity 0.25s }

.frame, .sill { fill: #fffaf0; stroke: #6b5443; stroke-width: 1 }
.glass { fill: var(--lamplight) }
.glow { fill: #fff0bd }
.bars { stroke: #b07d2e; stroke-width: 1.2 }
.query { opacity: 0; fill: var(--pencil); font: italic 19px var(--font-heading); text-anchor: middle }

.cloth { transform-origin: 0 4px }
.cloth rect, .hem path { fill: var(--cloth) }
.cloth path { stroke: #4d8590; stroke-width: 3.5 }
.hem circle { fill: #f3d9a0 }

.is-raised .cloth, .is-unknown .cloth { transform: scaleY(0.06) }
.is-raised .hem, .is-unknown .hem { transform: translateY(-31px) }

.is-unknown :is(.cloth, .hem, .glow, .bars) { opacity: 0 }
.is-unknown .query { opacity: 1 }
.is-unknown .glass { fill: var(--blank-glass) }
.is-unknown :is(.frame, .sill) { fill: var(--blank-frame); stroke: var(--pencil); stroke-opacity: 0.6 }

.window-box path { fill: #8a4a2d }
.leaf { fill: #4f8a45 }
.petal { fill: #ee5d6c }
