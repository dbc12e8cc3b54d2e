// The stages of a hint. The Hint button takes both its words and its effect from here.
import ./board { Mark }
import ./code { Blind }
import ./game { Hint }

// A hint first says whom to ask, then which blind they force, and last of all why.
pub type Depth = who | which | why

// A hint that's showing, and how much of it has been told.
pub data Stage { hint: Hint, depth: Depth }

// What a press of the button asks for.
pub type Request = new_hint | tell_more(Stage) | carry_out(Blind, Mark)

// A wrong blind has no reason to give, so its hint is a stage shorter.
pub fn next_request(showing: Stage?) -> Request {
  Stage { hint, depth } = showing else return :new_hint
  match (hint, depth) {
    (_, :who) => :tell_more(Stage { hint, depth: :which })
    (:lead(_), :which) => :tell_more(Stage { hint, depth: :why })
    else => :carry_out(hint.blind(), hint.mark())
  }
}

pub fn Request.words(self) -> Str {
  match self {
    :new_hint => "Hint"
    :tell_more(stage) => if stage.depth == :which { "Which blind?" } else { "Why?" }
    :carry_out(_, :unknown) => "Clear it"
    :carry_out(_, :raised) => "Raise it"
    :carry_out(_, :lowered) => "Lower it"
  }
}
