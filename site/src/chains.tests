// A plain model of the notes at one window. It follows chains a link at a time, as a person would,
// where the page tries every way to fill the window.
import ./board { Mark }
import ./code { Message, Pair }
import ./notes { Note }

// A link joins two of the five messages. A filled blind is a link to a sixth, that's always
// lowered.
data Link { one: Int, other: Int, differs: Bool }

const lowered = 5

pub type Chains { links: List<Link>, pub readonly is_clashing: Bool }

// There's a mark for each message, and a note for each pair.
pub fn Chains.new(marks: [Mark], noted: [Note]) -> Chains {
  var blinds = List<Link>()
  for one, mark in marks {
    if mark != :unknown {
      blinds.push(Link { one, other: lowered, differs: mark == :raised })
    }
  }

  var links = copy blinds
  for index, pair in code.pairs {
    if noted[index] == :blank { continue }
    link = Link {
      one: Int(pair.first),
      other: Int(pair.second),
      differs: noted[index] == :differing,
    }

    if follow(links, link.one, link.other) == not link.differs {
      return Chains { links: blinds, is_clashing: true }
    }

    links.push(link)
  }

  Chains { links, is_clashing: false }
}

// Says whether the ends of a chain differ, or returns none if no chain joins them.
fn follow(links: [Link], from: Int, to: Int) -> Bool? {
  var reached = Map<Int, Bool>()
  reached[from] = false
  for _ in 0..lowered {
    for link in links {
      if reached.get(link.one) is some(differs) { reached[link.other] = differs != link.differs }
      if reached.get(link.other) is some(differs) { reached[link.one] = differs != link.differs }
    }
  }

  reached.get(to)
}

pub fn Chains.between(self, pair: Pair) -> Note {
  match follow(@links, Int(pair.first), Int(pair.second)) {
    none => :blank
    some(true) => :differing
    some(false) => :matching
  }
}

pub fn Chains.mark(self, message: Message) -> Mark {
  match follow(@links, Int(message), lowered) {
    none => :unknown
    some(true) => :raised
    some(false) => :lowered
  }
}
