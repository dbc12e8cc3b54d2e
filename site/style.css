@import "stet/look";

@palette { color: #27606b; gray: warm }

:root {
  --font-heading: "Iowan Old Style", "Palatino Linotype", Palatino, Georgia, "Liberation Serif", serif;
  --radius: 10px;

  --paper: light-dark(#f6efe1, #1b1d27);
  --sheet: light-dark(#fffcf4, #262935);
  --rule: light-dark(#e0d3b9, #3b3f50);
  --wall: light-dark(#f3dfc1, #3a3543);
  --roof: light-dark(#a8503c, #7e3f35);
  --blank-glass: light-dark(#e9e2d6, #2b2c39);
  --blank-frame: light-dark(#fffaf0, #565264);
  --pencil: light-dark(#857560, #9a95ab);
  --lamplight: #ffd470;
  --cloth: #2f6470;
}

html, body {
  background: var(--paper);
}

/* Each neighbor has one color, on the plan, under the table and beside their remarks. */
.neighbor-0 { --paint: #c9463d; --ink: light-dark(#b0352d, #f59b93) }
.neighbor-1 { --paint: #2f6fc4; --ink: light-dark(#255ca6, #94bdf7) }
.neighbor-2 { --paint: #8a4bb3; --ink: light-dark(#7a3fa1, #cfa6ee) }
.neighbor-3 { --paint: #b86400; --ink: light-dark(#965200, #f2b566) }
.neighbor-4 { --paint: #12806c; --ink: light-dark(#0e6c5b, #6fd4bf) }

/* Each street is drawn in a season of its own. */
.season-spring {
  --gardens: #c2dba0; --green: #dcebbd; --lane: #f4ead3;
  --leaves: #e392ae; --sunlit: #f3b9cb; --specks: #fff5f7;
  --sky: #8fa9d6; --horizon: #fbdcd0;
}

.season-summer {
  --gardens: #a9cf8a; --green: #cfe5a8; --lane: #f5e7c4;
  --leaves: #3f7f49; --sunlit: #5c9e58; --specks: #cfe68c;
  --sky: #5f9bcb; --horizon: #ffe8b5;
}

.season-autumn {
  --gardens: #d3cb8e; --green: #e9e1b2; --lane: #f8efdc;
  --leaves: #c2562a; --sunlit: #e2853a; --specks: #f8cf63;
  --sky: #67659f; --horizon: #f9bd86;
}

.season-winter {
  --gardens: #d9e5ee; --green: #f3f7fa; --lane: #c7ccd6;
  --leaves: #2f5f58; --sunlit: #497d72; --specks: #ffffff;
  --sky: #232f5c; --horizon: #9a94c4;
}

@media (prefers-reduced-motion: reduce) {
  *, ::before, ::after {
    animation: none !important;
    transition: none !important;
  }
}
