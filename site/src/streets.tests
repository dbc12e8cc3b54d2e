fn letters(street: Street) -> List<Text> {
  street.views().map(view => windows.list(view).map(windows.letter).join(""))
}

test "each neighbor sees only some of the windows" {
  expect letters(:blossom) == ["AB", "BCD", "ABC"]
  expect letters(:linden) == ["AB", "BCD", "ABC", "CDE"]
  expect letters(:maple) == ["ABF", "BCDE", "ABCF", "CEF", "DEF"]
  expect letters(:juniper) == ["ABC", "CDE", "ABCE", "ADEG", "ABFG"]
}

// Walks the line from a doorstep to a spot on the house, and says whether it runs into a tree.
fn is_blocked(door: Point, x: F64, trees: [Tree]) -> Bool {
  for step in 0..=500 {
    along = F64(step) / 500.0
    at = Point {
      x: door.x + (x - door.x) * along,
      y: door.y + (sight.house_front - door.y) * along,
    }

    if trees.any(tree => (tree.x - at.x).hypot(tree.y - at.y) < tree.radius) { return true }
  }

  false
}

test "a window in view is clear from edge to edge, and any other is wholly behind trees" {
  street = Street.all[each(0..4)]
  for speaker, neighbor in street.neighbors() {
    for window in 0..street.width {
      span = sight.window_span(street.width, window)
      is_seen = windows.has(street.views()[speaker], window)
      for offset in 0..=30 by 3 {
        expect is_blocked(neighbor.door, span.left + F64(offset), street.trees()) != is_seen
      }
    }
  }
}

// Browsers may round a tangent differently, and a view that changed would change every puzzle.
test "no view hangs on the last digits of a shadow" {
  street = Street.all[each(0..4)]
  for neighbor in street.neighbors() {
    for tree in street.trees() {
      shadow = sight.shadow(tree, neighbor.door)
      for window in 0..street.width {
        span = sight.window_span(street.width, window)
        expect (shadow.left - span.right).abs() > 0.5 and (shadow.right - span.left).abs() > 0.5
      }
    }
  }
}
