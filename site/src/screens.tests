// Helpers for the tests of layout, with the one rule for what's in sight.
import test_tabs { BoundingBox, BrowserTab, css, open_blank_tab }

// `overhang` is how many pixels may be cut off at either side.
pub data Screen { tab: BrowserTab, width: Int, height: Int, has_touch: Bool, overhang: Int = 0 }

pub fn open_screen(address: Str, size: (Int, Int), has_touch: Bool = false) -> Screen {
  tab = open_blank_tab()
  if has_touch { tab.add_touch_screen() }
  tab.visit(address)
  tab.resize(size.0, size.1)
  Screen { tab, width: size.0, height: size.1, has_touch }
}

pub fn Screen.press(self, target: Str) {
  if @has_touch { @tab.tap(target) } else { @tab.click(target) }
}

// Counts the matches that are in sight: wholly on the screen, and either clear of the guide or part
// of it. The scripts have this rule as `outOfSight`, in test/support/sight.mjs.
pub fn Screen.in_sight(self, selector: Str) -> Int {
  whole = BoundingBox {
    x: F64(-@overhang),
    y: 0.0,
    width: F64(@width + 2 * @overhang),
    height: F64(@height),
  }

  guide = @tab.bounding_box(css(".guide"))
  is_in_guide = @tab.count(css(":is({selector}):is(.guide, .guide *)")) > 0
  @tab.bounding_boxes(css(selector))
    .count(box => is_inside(box, whole) and (is_in_guide or not box.overlaps(guide)))
}

pub fn Screen.shows_focus(self) -> Bool { @in_sight(":focus") == 1 }

pub fn Screen.shows_guide(self, button: Str) -> Bool {
  @in_sight("[role=status]") == 1 and @in_sight("#hint") == 1 and @tab.is_visible(button)
}

// An open pair is its two rows, the widest house's places, and its remarks with their views. They
// stand above the guide, and nothing scrolls sideways.
pub fn Screen.expect_whole_pair(self, remarks: Int) {
  guide = @tab.bounding_box(css(".guide"))
  for (part, count) in [(".compared", 2), (".place", 7), ("tfoot tr:has(.tally)", remarks)] {
    expect @tab.count(css(part)) == count and @in_sight(part) == count
    expect @tab.bounding_boxes(css(part)).all(box => box.y < guide.y)
  }

  expect not @scrolls_sideways()
}

pub fn Screen.scrolls_sideways(self) -> Bool {
  @tab.overflows_horizontally(css("html")) or @tab.overflows_horizontally(css(".house"))
}

// Presses a key until the focus is on the target, and expects to see the focus all the way.
pub fn Screen.tab_to(self, target: Str, key: Str = "tab") {
  while not @tab.is_focused(target) {
    @tab.press(key)
    expect @shows_focus()
  }
}

pub fn is_inside(inner: BoundingBox, outer: BoundingBox) -> Bool {
  outer.x <= inner.x
    and inner.x + inner.width <= outer.x + outer.width
    and outer.y <= inner.y
    and inner.y + inner.height <= outer.y + outer.height
}
