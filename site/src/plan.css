.plan {
  display: block;
  width: 100%;
  height: 100%;
  contain: size;
  user-select: none;
}

.gardens { fill: var(--gardens) }
.green { fill: var(--green) }
.curb, .lane { fill: none }
.curb { stroke: #0000001a; stroke-width: 30 }
.lane { stroke: var(--lane); stroke-width: 26 }

.shade { fill: #0002 }
.wall { fill: #f8ead0; stroke: #6b5443 }
.roof { fill: #a8503c }
.ridge { fill: none; stroke: #0003; stroke-width: 1.5 }
.pane { fill: var(--lamplight); stroke: #6b5443; stroke-width: 1.5 }

text {
  font-family: var(--font-heading);
  text-anchor: middle;
}

.resident { fill: #fff4e0; font-size: 18px; font-style: italic }
.letter { fill: #3a2a1c; font-size: 17px; font-weight: 700 }

.sight * { transition: opacity 0.25s }
.sight polygon { fill: var(--paint); opacity: 0.08 }
.sight line { stroke: var(--paint); stroke-width: 1.5; stroke-dasharray: 1 5; stroke-linecap: round }
.sight.lit polygon { opacity: 0.42 }
.sight.aside polygon { opacity: 0 }
.sight.aside line { opacity: 0.2 }

.cottage { cursor: pointer }
.cottage:hover .name { text-decoration: underline }
.tiles { fill: var(--paint) }
.chimney { fill: #f0e2c8 }
.doorstep { fill: white; stroke: var(--paint); stroke-width: 3 }

.name {
  fill: #2b2620;
  stroke: var(--gardens);
  stroke-width: 4;
  paint-order: stroke;
  font-size: 17px;
  font-weight: 700;
}

/* The plan keeps its own pale colors, so the focus has to be dark in either scheme. */
@media (forced-colors: active) {
  .cottage:focus-visible { outline: 3px solid #2b2620 }
}
