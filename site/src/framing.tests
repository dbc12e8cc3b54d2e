// What comes into sight is tested in in_sight.tests.
const desk_styles: Str = embed "desk.css"

test "the scrolling changes at the same sizes of screen as the layout does" {
  expect desk_styles.contains("@media {on_a_phone} \{\n  .desk \{")
  expect desk_styles.contains("@media {with_guide_in_reach} \{\n  .guidance \{ position: sticky")
}
