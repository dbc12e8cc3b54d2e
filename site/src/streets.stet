// The four streets, from the easiest to the hardest, and the people who live on them.
import json { Json }
import ./board { Width }
import ./sight { Point, Tree }
import ./windows { Windows }

pub table Street | title: Str       | resident: Str  | season: Literal | width: Width {
  blossom        | "Blossom Close"  | "Mrs. Wren"    | "spring"        | 4
  linden         | "Linden Green"   | "Miss Abara"   | "summer"        | 5
  maple          | "Maple Crescent" | "Mrs. Kowal"   | "autumn"        | 6
  juniper        | "Juniper Circle" | "Granny Frost" | "winter"        | 7
}

pub Street is Json

// What sets a neighbor's portrait apart.
pub type Look = bun | cap | curls | beard | bob
pub type Complexion = fair | olive | deep

pub data Neighbor { name: Text, look: Look, complexion: Complexion, door: Point }

// The doorsteps and the trees are placed so that no window is ever half hidden.
pub fn Street.neighbors(self) -> List<Neighbor> {
  match self {
    :blossom => [
      neighbor("Mr. Okafor", :cap, :deep, 154.0, 308.0),
      neighbor("Miss Pym", :bun, :fair, 324.0, 350.0),
      neighbor("Dr. Rao", :beard, :olive, 483.0, 310.0),
    ]
    :linden => [
      neighbor("Ms. Ito", :bob, :fair, 118.0, 284.0),
      neighbor("Mr. Bell", :beard, :deep, 245.0, 342.0),
      neighbor("Mrs. Diaz", :curls, :olive, 377.0, 346.0),
      neighbor("Old Tom", :cap, :fair, 522.0, 284.0),
    ]
    :maple => [
      neighbor("Mrs. Quill", :bun, :fair, 103.0, 270.0),
      neighbor("Ms. Adler", :curls, :fair, 199.0, 329.0),
      neighbor("Mr. Chen", :cap, :olive, 324.0, 350.0),
      neighbor("Dr. Novak", :bob, :fair, 438.0, 330.0),
      neighbor("Mr. Haddad", :beard, :olive, 535.0, 273.0),
    ]
    :juniper => [
      neighbor("Mr. Lund", :beard, :fair, 107.0, 275.0),
      neighbor("Miss Vane", :bob, :fair, 202.0, 330.0),
      neighbor("Mrs. Osei", :bun, :deep, 339.0, 350.0),
      neighbor("Mr. Finch", :cap, :fair, 428.0, 334.0),
      neighbor("Ms. Rossi", :curls, :olive, 525.0, 281.0),
    ]
  }
}

pub fn Street.trees(self) -> List<Tree> {
  match self {
    :blossom => [tree(440.0, 172.0, 27.0), tree(272.0, 196.0, 20.0)]
    :linden => [tree(372.0, 183.0, 20.0), tree(211.0, 229.0, 30.0), tree(403.0, 234.0, 30.0)]
    :maple => [tree(383.0, 183.0, 23.0), tree(180.0, 211.0, 18.0), tree(337.0, 230.0, 17.0)]
    :juniper => [
      tree(427.0, 149.0, 22.0),
      tree(433.0, 207.0, 14.0),
      tree(330.0, 215.0, 21.0),
      tree(192.0, 228.0, 24.0),
    ]
  }
}

// Returns the windows that each neighbor sees.
pub fn Street.views(self) -> List<Windows> {
  @neighbors().map(each => sight.view_from(each.door, @trees(), @width))
}

fn neighbor(name: Str, look: Look, complexion: Complexion, x: F64, y: F64) -> Neighbor {
  Neighbor { name, look, complexion, door: Point { x, y } }
}

fn tree(x: F64, y: F64, radius: F64) -> Tree { Tree { x, y, radius } }
