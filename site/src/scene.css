.scene {
  display: block;
  width: 100%;
  height: 100%;
  contain: size;
  background: linear-gradient(var(--sky), var(--horizon) 75%);
  user-select: none;

  /* The picture keeps its own light when the page is dark. */
  --blank-glass: #e9e2d6;
  --blank-frame: #fffaf0;
  --pencil: #857560;
}

text {
  fill: #4a3626;
  font: 700 17px var(--font-heading);
  text-anchor: middle;
}

.moon { fill: #fff8e1; opacity: 0.9 }
.hills { fill: color-mix(in srgb, var(--gardens) 65%, var(--sky)) }
.lawn { fill: var(--gardens) }
.footpath { fill: var(--lane) }

.chimney { fill: #8b6a58 }
.wall { fill: #f3dfc1 }
.roof { fill: #a8503c }
.eaves { stroke: #00000018; stroke-width: 4 }
.hedge { fill: #557f4e }
.berry { fill: var(--specks) }
.porch { fill: #fffaf0 }
.door { fill: var(--cloth) }
.knob { fill: var(--lamplight) }

.shade { fill: #0002 }
.trunk { fill: #6b4a35 }

.smoke { fill: white; opacity: 0; animation: drift 6s linear infinite }
.puff-1 { animation-delay: -2s }
.puff-2 { animation-delay: -4s }

@keyframes drift {
  15% { opacity: 0.55 }
  to { opacity: 0; translate: 22px -36px }
}
