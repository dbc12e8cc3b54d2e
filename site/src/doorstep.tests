import test_tabs { css, open_tab, role }
import ./code { Message }
import ./streets { Street }
import ./pages {
  blind, cells_with, middle_of, remark, set_blinds, shown_scene, shown_table, views_on,
}

with test_tabs

test "a peek shows the player's own blinds, at only the windows that the neighbor sees" {
  tab = open_tab("/")
  tab.click("Peek from Miss Pym's doorstep")
  expect shown_scene(tab) == " ..."
  expect tab.is_visible("Your table doesn't have B, C and D for “All is well” yet.")
  expect cells_with(tab, "unseen") == ["well A", "tea A", "shopping A", "cat A", "doctor A"]

  tab.click(role(:tab, "Get a doctor"))
  expect shown_scene(tab) == " v.^"
  expect tab.name_of(css(".scene")) == "Get a doctor: B lowered, C unknown and D raised"

  // The answer has this blind lowered, and the peek doesn't let on.
  tab.click(blind(:tea, 'C'))
  expect shown_scene(tab) == " v^."
}

test "a peek says which messages look alike from there" {
  tab = open_tab("/")
  tab.click("Mr. Okafor's house, which sees A and B")

  // Tea differs from the doctor at D, which he can't see.
  set_blinds(tab, ["....", "^..v", "^^..", "....", "...."])
  expect tab.is_visible("So far, nothing else in your table looks like “Out of milk” from here.")
  tab.click(role(:tab, "Come for tea"))
  expect tab.is_visible("By your table, “Come for tea” looks just like “Get a doctor” from here.")
}

test "the player can walk to every doorstep, and back to the plan" {
  tab = open_tab("/")
  tab.press_in("Dr. Rao's house, which sees A, B and C", "enter")
  expect shown_scene(tab) == "^.. "
  tab.click("Next door")
  expect tab.is_visible("From Mr. Okafor's doorstep") and shown_scene(tab) == "^.  "
  tab.click(remark(2, 3))
  expect tab.is_visible("From Miss Pym's doorstep") and shown_scene(tab) == " v.."
  tab.click("Plan")
  expect tab.count(css(".plan")) == 1 and cells_with(tab, "unseen").is_empty()
}

test "a Peek button is pressed for as long as its peek shows, and Space peeks from a house" {
  tab = open_tab("/")
  tab.resize(1366, 768)
  (button, pressed) = ("Peek from Miss Pym's doorstep", css(".peek[aria-pressed=true]"))
  tab.click(button)
  expect tab.texts(css(".picture h2")) == ["From Miss Pym's doorstep"]
  expect tab.count(pressed) == 1 and tab.name_of(pressed) == button
  tab.click(button)
  expect tab.count(css(".plan")) == 1 and tab.count(pressed) == 0

  tab.press_in("Dr. Rao's house, which sees A, B and C", "space")
  expect tab.texts(css(".picture h2")) == ["From Dr. Rao's doorstep"]
}

test "the next door after the last is the first, however long the street" {
  street = Street.all[each(0..4)]
  tab = open_tab("/?street={street.name}&code=1")
  for neighbor in street.neighbors() + [street.neighbors()[0]] {
    tab.press("p")
    expect tab.is_visible("From {neighbor.name}'s doorstep")
  }
}

// By hand, the tree at (272, 196) hides the front from 201.6 to 271.9 from Miss Pym's doorstep at
// (324, 350). That covers window A, which runs from 215 to 245.
test "a tree stands in front of just the stretch that it hides" {
  tab = open_tab("/")
  tab.click("Peek from Miss Pym's doorstep")
  expect tab.count(css(".scene .crown[transform^='translate(236.7'][transform*='scale(1.75']")) == 1
}

// No two rows or columns of this are alike, so a blind that's drawn in the wrong place shows.
const scribbles: List<Text> = ["^v.^^v.", "v^^.v^v", ".^vv.^^", "v.^v^.v", "vv^.^^^"]

test "on every street, a peek shows each window in view as the table has it, and no other" {
  set_time_limit(120s)
  street = Street.all[each(0..4)]
  tab = open_tab("/?street={street.name}&code=1")
  set_blinds(tab, scribbles.map(row => row.first_bytes(street.width)))
  rows = shown_table(tab)
  for speaker, view in views_on(street) {
    tab.click("Peek from {street.neighbors()[speaker].name}'s doorstep")
    expect tab.texts(css(".scene g[class^='at-'] > text")).join("") == view
    expect tab.count(css(".scene .window")) == view.size
    for letter in view.bytes {
      left = middle_of(letter, street) - 17
      expect tab.count(css(".scene .at-{letter - 'A'}[transform^='translate({left} ']")) == 1
    }

    hidden = "ABCDEFG".bytes[..street.width].filter(letter => not view.has(letter))
    expect cells_with(tab, "unseen")
      == Message.all.flat_map(message => hidden.map(letter => "{message.name} {Char(letter)}"))

    for index, message in Message.all {
      tab.click(role(:tab, message.words))
      var expected = "", described = List<Text>()
      for window, mark in rows[index].bytes {
        letter = u8('A' + window)
        expected.push(if view.has(letter) { mark } else { ' ' })
        if view.has(letter) { described.push("{Char(letter)} {word_for(mark)}") }
      }

      expect shown_scene(tab) == expected
      expect tab.name_of(css(".scene")).replace(" and ", ", ")
        == "{message.words}: {described.join(", ")}"
    }
  }
}

table word_for(mark: u8) -> Str {
  '^'  => "raised"
  'v'  => "lowered"
  else => "unknown"
}

test "a peek's caption goes by all the windows in view, on the widest house too" {
  tab = open_tab("/?street=juniper&code=1")
  caption = css(".caption")
  tab.click("Ms. Rossi's house, which sees A, B, F and G")
  expect tab.texts(caption) == ["Your table doesn't have A and F for “All is well” yet."]

  // Tea differs from the other two at G, and the cat from both at D, which she can't see.
  set_blinds(tab, ["^....v.", "^v.^.vv", ".......", "^v...v^"])
  expect tab.texts(caption)
    == ["By your table, “Cat is out” looks just like “All is well” from here."]
  set_blinds(tab, [".......", "......^"])
  expect tab.texts(caption)
    == ["By your table, “Come for tea” looks just like “All is well” and “Cat is out” from here."]
}

// This one measures what Chromium draws, so a slip in the styles or the view box shows too.
test "a window in view is inside the picture and clear of the trees, and the rest are behind them" {
  set_time_limit(120s)
  street = Street.all[each(0..4)]
  tab = open_tab("/?street={street.name}&code=1")
  for speaker, view in views_on(street) {
    tab.click("Peek from {street.neighbors()[speaker].name}'s doorstep")
    picture = tab.bounding_box(css(".scene"))
    frames = tab.bounding_boxes(css(".scene .frame"))
    expect frames.size == view.size
    expect frames.all(
      frame => picture.x < frame.x and frame.x + frame.width < picture.x + picture.width
    )

    // The middle of a crown is three quarters as wide as its leaves reach.
    crowns = tab.bounding_boxes(css(".scene .leaves[r='15']"))
    spacing = (frames[1].x - frames[0].x) / F64(view[1] - view[0])
    for letter in "ABCDEFG".bytes[..street.width] {
      left = frames[0].x + spacing * F64(Int(letter) - view[0])
      for x in [left, left + frames[0].width] {
        is_covered =
          crowns.any(crown => (crown.x + crown.width / 2.0 - x).abs() < crown.width / 1.5)
        expect is_covered != view.has(letter)
      }
    }
  }
}
