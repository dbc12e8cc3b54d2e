.hall { fill: var(--lamplight) }
.dress { fill: #6b4a86 }
.shawl { fill: #d9605a }
.hair { fill: white }
.face { fill: #dba781 }
.features { fill: none; stroke: #33231c; stroke-width: 0.9; stroke-linecap: round }

.arm {
  fill: none;
  stroke: #6b4a86;
  stroke-width: 3.5;
  stroke-linecap: round;
  stroke-linejoin: round;
  transform-origin: 6px -22px;
  animation: wave 0.5s ease-in-out 12 alternate;
}

@keyframes wave {
  to { rotate: 24deg }
}

/* These are petals, leaves or snow, according to the season. */
.flake { fill: var(--specks); animation: fall 4.5s linear 2 }
.flake:nth-child(odd) { fill: var(--sunlit) }

@keyframes fall {
  85% { opacity: 1 }
  to { opacity: 0; translate: 36px 310px }
}
