// Decides what comes into sight when, and where the focus goes.
//
// Only the guide is measured, and only on a phone. The browser's own scrolling does the rest, which
// lets the tests that aren't about layout run without Chromium.
import browser
import page
import ./viewpoint { Subject }

// desk.css changes the layout by these same queries, and framing.tests checks that they agree.
const on_a_phone = "(max-width: 760px)"
const with_guide_in_reach = "(max-width: 760px) and (min-height: 550px)"

const remarks = "#blinds tr:has(.tally)"

// In pixels. It's more than a control's height, so one that's partly hidden is within this.
const short_scroll = 120.0

// Where the focus was before it went to the picture.
var came_from: browser.Element? = none

// What has just happened in the session. `from` is what the picture showed until then.
pub type Cue =
  | pair_opened
  | remark_picked
  | hint_told_more
  | peeked(from: Subject)
  | peek_put_away
  | won
  | undone(from: Subject)

pub fn follow(cue: Cue) {
  match cue {
    :pair_opened => go_to_pair()
    :remark_picked => if Window.matches_media(on_a_phone) { go_to_pair() }
    :hint_told_more => if Window.matches_media(with_guide_in_reach) { show_hint() }
    :peeked(from: :doorstep(_)) | :won => show_picture()
    :peeked(_) => {
      remember_focus()
      show_picture()
    }
    :peek_put_away | :undone(from: :finale) => return_from_picture()
    :undone(_) => {}
  }
}

pub fn follow_presses() {
  // Enter and Space click too. The page mustn't move under a pointer, whose click shows no focus.
  window.on_click(_ => show_focus(selector: ":focus-visible"))

  // The browser doesn't scroll the row of cards while any of the focus shows.
  window.on_keyup(event => if event.key == "Tab" { show_focus() })
}

// A change can make the guide taller, or move the page. If the player had scrolled well away from
// the focus, the page stays where they put it.
pub fn keeping_focus_in_sight(change: fn()) {
  was_near = try_scroll_to_focus() < short_scroll
  change()
  if was_near { show_focus() }
}

pub action show_focus(selector: Literal = ":focus") {
  overlap if running

  await next_draw()
  show([selector])
}

// The focus goes to the row and not to a place, so that a key that's still down makes no note.
fn go_to_pair() {
  Window.focus("notes")
  if Window.matches_media(on_a_phone) { show_pair() }
}

action show_pair() {
  restart if running

  await next_draw()
  show_table(["#notes", ".compared", remarks])
}

action show_hint() {
  restart if running

  await next_draw()
  show_table([".target", ".compared", "#blinds :focus", "#notes", remarks])

  // Anywhere but in the table or the guide, the focus could have been scrolled out of sight.
  if not page.exists("#blinds :focus") or try_scroll_to_focus() >= 1.0 { focus_in_place("hint") }
}

// The picture takes the focus if there's no room to show both.
action show_picture() {
  restart if running

  await next_draw()
  show([".scene", "#picture", ":focus"])
  if try_scroll_to_focus() >= 1.0 and not page.exists("#picture:focus-within") {
    remember_focus()
    focus_in_place("picture")
  }
}

fn remember_focus() { @came_from = document.active_element }

// If the player has since moved the focus out of the picture, it stays where they put it.
fn return_from_picture() {
  if page.exists("#picture:focus-within") and @came_from is some(element) {
    // A cottage is drawn anew with the plan, so it's found by its id.
    if element.as<HTMLElement>() is some(control) {
      control.focus(prevent_scroll: true)
    } else {
      Window.focus(element.id)
    }
  }

  show_focus()
}

// Scrolls to show all of whatever has the focus, scrolls back, and returns how far down or up that
// was. It's over before anything is painted. Only the page goes back, and not the row of cards.
fn try_scroll_to_focus() -> F64 {
  before = window.scroll_y
  show([":focus"])
  distance = (window.scroll_y - before).abs()
  window.scroll_to(window.scroll_x, before)
  distance
}

// `Window.focus` would also scroll to the element, and could undo what has just been shown.
fn focus_in_place(id: Str) {
  document.get_element_by_id(id)?.as<HTMLElement>()?.focus(prevent_scroll: true)
}

// The table goes to the top of the screen, and further only if that would leave a part out.
fn show_table(parts: [Str]) {
  document.get_element_by_id("blinds")?.scroll_into_view(block: :start)
  show(parts)
}

// The parts are selectors, the most important first. Each is shown if there's room for it beside
// those before it, since the page goes to them last, and only as far as it has to.
fn show(parts: [Str]) {
  measure_guide()
  for part in reverse parts {
    for element in document.query_selector_all(part) {
      element.scroll_into_view(block: :nearest, inline: :nearest)
    }
  }
}

// The guide's height goes by its words, and desk.css leaves that much room under what's scrolled
// to.
pub fn measure_guide() {
  if not Window.matches_media(with_guide_in_reach) { return }
  guide = document.query_selector(".guidance") else return
  height = guide.get_bounding_client_rect().height
  document.document_element.style.set_property("--guide-height", "{height}px")
}
