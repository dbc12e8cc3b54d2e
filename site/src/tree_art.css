.leaves { fill: var(--leaves) }
.sunlit { fill: var(--sunlit) }
.specks { stroke: var(--specks); stroke-width: 1.7; stroke-linecap: round }
