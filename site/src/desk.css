.desk {
  display: grid;
  grid-template:
    "header header"
    "picture table"
    "comparing comparing"
    "guidance guidance"
    "talk talk"
    / minmax(0, 1fr) minmax(0, 1fr);
  gap: 10px 22px;
  max-width: max(1400px, 87.5rem);
  margin-inline: auto;
  padding: 10px 22px 22px;
}

header {
  grid-area: header;
  display: flex;
  align-items: center;
  gap: 6px;
}

h1 {
  margin: 0 auto 0 0;
  font-size: 1.7rem;
  letter-spacing: 0;
}

.choose {
  margin-inline-end: 8px;
  background: var(--sheet);
  font: 600 1rem var(--font-heading);
}

.picture {
  grid-area: picture;
  display: grid;
  grid-template-columns: minmax(0, 1fr);
  min-height: 380px;
  overflow: hidden;
  border-radius: 14px;
  box-shadow: 0 0 0 1px var(--rule);
}

.picture:focus-visible { outline: 2px solid var(--ring) }

/* A view of the house is no taller than the screen, if it can help it. */
.picture:has(:global(.outlook)) { min-height: min-content; max-height: calc(100svh - 4px) }

/* The picture takes its height from the table, so that the page holds still when it changes. It
   only grows for a view of the house that would be too small. */
.picture::before, .picture > :global(*) { grid-area: 1 / 1 }

.table { grid-area: table }
.lower { display: contents }
.comparing { grid-area: comparing }
.guidance { grid-area: guidance }
.talk { grid-area: talk }

/* Whatever is scrolled to stops clear of the guide. The page scrolls by whole pixels, so this also
   keeps rounding from cutting off an edge. */
.desk :global(*) { scroll-margin-block: 0.5px calc(var(--covered, 0px) + 1px) }

@media (max-width: 760px), (max-width: 47.5em) {
  header { flex-wrap: wrap; gap: 2px }
  h1 { flex-basis: 100%; font-size: 1.45rem }
  .choose { margin-inline-end: auto }
}

/* This query has to be the same as `on_a_phone` in framing.stet. */
@media (max-width: 760px) {
  .desk {
    grid-template: "header" "picture" "table" "comparing" "talk" "guidance" / minmax(0, 1fr);
    padding: 8px 8px 0;
  }

  .picture { min-height: 0 }
  .picture::before { content: ""; width: 100%; aspect-ratio: 640 / 480 }
  .picture:has(:global(.outlook))::before { max-height: calc(100svh - 9rem) }
  .guidance { padding-bottom: 4px }
}

/* The guide stays in reach, unless the screen is too short to spare the room. This query has to be
   the same as `with_guide_in_reach` in framing.stet. */
@media (max-width: 760px) and (min-height: 550px) {
  .guidance { position: sticky; bottom: 0; z-index: 1 }

  /* framing.stet measures the guide. */
  header, .picture, .table, .comparing, .talk { --covered: var(--guide-height, 14rem) }
}

/* A short screen can't hold both a pair and the guide's longer words, so it keeps below the table. */
@media (max-width: 760px) and (height < 40em) {
  .needs-room .lower {
    grid-area: comparing / 1 / guidance;
    display: flex;
    flex-direction: column;
    gap: inherit;
  }

  .needs-room .guidance { order: 1 }
  .needs-room .table { --covered: 0px }
}

/* With large text the guide could fill the screen, so it leaves room for the focus, and gives way
   to a view of the house. */
@media (max-width: 760px) and (550px <= height < 34em) {
  .guidance :global(p) { max-height: calc(100svh - 8rem); overflow-y: auto }
  .desk:has(:global(.outlook)) { --guide-height: 0px }
  .desk:has(:global(.outlook)) .guidance { position: static }
}
