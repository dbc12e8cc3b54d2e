@import "stet/look";

@palette { color: #27606b; gray: warm }

:root {
  --font-heading: "Iowan Old Style", "Palatino Linotype", Palatino, Georgia, "Liberation Serif", serif;
  --radius: 10px;

  --paper: light-dark(#f6efe1, #1b1d27);
  --sheet: light-dark(#fffcf4, #262935);
  --rule: light-dark(#e0d3b9, #3b3f50);
  --wall: light-dark(#f3dfc1, #3a3543);
  --roof: light-dark(#a8503c, #7e3f35);
  --lamplight: #ffd470;
  --cloth: #2f6470;
}

body {
  background: var(--paper);
}

/* Each neighbor has one color, on the plan, under the table and beside their remarks. */
.neighbor-0 { --paint: #c9463d; --ink: light-dark(#b0352d, #f59b93) }
.neighbor-1 { --paint: #2f6fc4; --ink: light-dark(#255ca6, #94bdf7) }
.neighbor-2 { --paint: #8a4bb3; --ink: light-dark(#7a3fa1, #cfa6ee) }
.neighbor-3 { --paint: #b86400; --ink: light-dark(#965200, #f2b566) }
.neighbor-4 { --paint: #12806c; --ink: light-dark(#0e6c5b, #6fd4bf) }

@media (prefers-reduced-motion: reduce) {
  *, ::before, ::after {
    animation: none !important;
    transition: none !important;
  }
}
