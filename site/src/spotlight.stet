// Decides what's lit up in the table and on the cards.
import ./code { Blind, Pair }
import ./remarks { Remark }
import ./stages { Stage }
import ./windows

// The remarks are all about the pair.
pub data Spotlight { remarks: List<Remark> = [], pair: Pair? = none, target: Blind? = none }

pub fn on_remark(remark: Remark) -> Spotlight { Spotlight { remarks: [remark], pair: remark.pair } }

// Nothing is lit while a hint has only said whom to ask.
pub fn on_hint(stage: Stage, all: [Remark]) -> Spotlight {
  match stage.hint {
    _ if stage.depth == :who => Spotlight {}
    :mistake(blind) => Spotlight { target: blind }
    :lead(lead) => Spotlight {
      remarks: lead.evidence(all),
      pair: lead.step.pair,
      target: lead.step.blind,
    }
  }
}

// While another pair is open, its rows mustn't be dimmed, so a hint only points to its blind.
pub fn Spotlight.beside(self, open_pair: Pair?) -> Spotlight {
  if open_pair is none or open_pair == @pair { self } else { Spotlight { target: @target } }
}

// Whether one of the remarks counts this blind.
pub fn Spotlight.counts(self, blind: Blind) -> Bool {
  @remarks.any(remark => remark.pair.has(blind.message) and windows.has(remark.view, blind.window))
}
