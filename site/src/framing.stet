// Scrolls the page so that what the player has asked about can be seen, clear of the guide.
import browser

// These are desk.css's.
pub const on_a_phone = "(max-width: 760px)"
pub const with_guide_in_reach = "(max-width: 760px) and (min-height: 550px)"

const remarks = "#blinds tr:has(.tally)"

pub action show_pair() {
  restart if running

  await next_draw()
  show_table(["#notes", ".compared", remarks])
}

pub action show_hint() {
  restart if running

  await next_draw()
  show_table([".target", ".compared", "#blinds :focus", "#notes", remarks])
}

// The table goes to the top of the screen, and further only if that would leave a part out.
fn show_table(parts: [Str]) {
  document.get_element_by_id("blinds")?.scroll_into_view(block: :start)
  show(parts)
}

// The parts are selectors, the most important first. Each is shown if there's room for it beside
// those before it, since the page goes to them last, and only as far as it has to.
fn show(parts: [Str]) {
  measure_guide()
  for part in reverse parts {
    for element in document.query_selector_all(part) {
      element.scroll_into_view(block: :nearest, inline: :nearest)
    }
  }
}

// The guide's height goes by its words, and desk.css leaves that much room under what's scrolled
// to.
pub fn measure_guide() {
  if not Window.matches_media(with_guide_in_reach) { return }
  guide = document.query_selector(".guidance") else return
  height = guide.get_bounding_client_rect().height
  document.document_element.style.set_property("--guide-height", "{height}px")
}
