// Decides what's lit up in the table and on the cards.
import ./code { Blind, Message, Pair }
import ./remarks { Remark }
import ./stages { Stage }
import ./windows

// `lined_up` is the pair whose remarks are lined up under the table. That's the open pair, or with
// none open, the pair of a hint that has named its blind. The other rows are dimmed only while a
// picked remark or a hint is about that pair, and `remarks` are then those that it quotes.
pub data Spotlight {
  lined_up: Pair?,
  is_dimming: Bool = false,
  remarks: List<Remark> = [],
  target: Blind? = none,
}

pub fn on_pair(open_pair: Pair?) -> Spotlight { Spotlight { lined_up: open_pair } }

// A picked remark's pair is always the open one.
pub fn on_remark(remark: Remark) -> Spotlight {
  Spotlight { lined_up: remark.pair, is_dimming: true, remarks: [remark] }
}

// A hint lights nothing while it has only said whom to ask. While another pair is open, its rows
// mustn't be dimmed, so the hint only points to its blind.
pub fn on_hint(stage: Stage, open_pair: Pair?, all: [Remark]) -> Spotlight {
  match stage.hint {
    _ if stage.depth == :who => on_pair(open_pair)
    :lead(lead) if open_pair is none or open_pair == lead.step.pair => Spotlight {
      lined_up: lead.step.pair,
      is_dimming: true,
      remarks: lead.evidence(all),
      target: lead.step.blind,
    }
    else => Spotlight { lined_up: open_pair, target: stage.hint.blind() }
  }
}

pub fn Spotlight.dims(self, message: Message) -> Bool {
  @is_dimming and @lined_up?.has(message) == false
}

// Whether one of the remarks counts this blind.
pub fn Spotlight.counts(self, blind: Blind) -> Bool {
  @remarks.any(remark => remark.pair.has(blind.message) and windows.has(remark.view, blind.window))
}
