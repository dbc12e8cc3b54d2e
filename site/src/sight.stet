// Works out what can be seen from a doorstep. The street plan, the peeks and the remarks all get
// their views from here, so they can't disagree.
import ./board { Width }
import ./windows { Window, Windows }

// Places are in the plan's own units. The front of the house runs along the top, facing down.
pub const house_middle = 320.0
pub const house_front = 96.0
pub const window_spacing = 60.0
pub const window_width = 30.0

pub data Point { x: F64, y: F64 }

pub data Tree { x: F64, y: F64, radius: F64 }

// A stretch of the house front.
pub data Span { left: F64, right: F64 }

pub fn Span.middle(self) -> F64 { (@left + @right) / 2.0 }

pub fn Span.width(self) -> F64 { @right - @left }

pub fn Span.overlaps(self, other: Span) -> Bool { @left < other.right and other.left < @right }

fn around(middle: F64, width: F64) -> Span {
  Span { left: middle - width / 2.0, right: middle + width / 2.0 }
}

pub fn house_span(width: Width) -> Span { around(house_middle, F64(width) * window_spacing + 16.0) }

pub fn window_span(width: Width, window: Window) -> Span {
  around(house_middle + (F64(window) - F64(width - 1) / 2.0) * window_spacing, window_width)
}

// Returns the stretch that a tree hides from a doorstep that's further from the house than it is.
pub fn shadow(tree: Tree, door: Point) -> Span {
  (across, ahead) = (tree.x - door.x, door.y - tree.y)
  bearing = (across / ahead).atan()
  spread = (tree.radius / across.hypot(ahead)).asin()
  depth = door.y - house_front
  Span {
    left: door.x + depth * (bearing - spread).tan(),
    right: door.x + depth * (bearing + spread).tan(),
  }
}

pub fn view_from(door: Point, trees: [Tree], width: Width) -> Windows {
  var view: Windows = 0
  for window in 0..width {
    is_hidden = trees.any(tree => shadow(tree, door).overlaps(window_span(width, window)))
    if not is_hidden { view |= windows.only(window) }
  }

  view
}
