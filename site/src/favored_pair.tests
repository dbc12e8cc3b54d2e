// A hint favors the pair that's open when it's asked for.
import test_tabs { BrowserTab, css, open_tab, wait }
import ./address { Address }
import ./advice
import ./code { Pair }
import ./game { Game, Hint }
import ./generator
import ./pages {
  blind, cells_with, compared_rows, finish, guide_text, note, open_pair, pair_button, remark,
  set_blinds, shown_places, shown_table,
}
import ./board
import ./random_play { TwoTabs }
import ./stages { Depth }
import ./stored { saved_hints }

with test_tabs

const ask_okafor = "Ask Mr. Okafor, whose view is enough to force a blind."
const ask_pym = "Ask Miss Pym, whose view is enough to force a blind."

// Follows a hint from its first stage to its end, and says what it did, as in "Raise it: cat B".
fn follow(tab: BrowserTab) -> Text {
  tab.click("Which blind?")
  tab.click("Why?")
  (label, target) = (tab.texts(css(".hint"))[0], cells_with(tab, "target").join(", "))
  tab.click(label)
  "{label}: {target}"
}

test "a hint is about the open pair, and the next one moves on when that has no more to give" {
  tab = open_tab("/")
  tab.click(each(pair_button(:tea, :doctor), remark(2, 3)))
  tab.click("Hint")
  expect guide_text(tab) == ask_pym and tab.texts(css(".asked h2")) == ["Miss Pym"]
  tab.click("Which blind?")
  expect cells_with(tab, "target") == ["tea D"]
  expect compared_rows(tab) == ["Come for tea", "Get a doctor"]
  tab.click("Why?")
  tab.click("Lower it")
  expect shown_table(tab) == ["^...", ".v.v", "..v.", "..v.", "^v.^"]

  tab.click("Hint")
  expect guide_text(tab) == "Try another pair. {ask_okafor}"
  tab.click("Which blind?")
  expect compared_rows(tab) == ["All is well", "Come for tea"]
  expect cells_with(tab, "target") == ["tea A"] and guide_text(tab).starts_with("Compare")
  expect finish(tab) == "with 2 hints"
}

test "the words about another pair come and go with the open one, at the first stage alone" {
  tab = open_tab("/")
  open_pair(tab, :shopping, :cat)
  tab.click("Hint")
  expect guide_text(tab) == "Try another pair. {ask_okafor}"
  tab.click("Close this pair")
  expect guide_text(tab) == ask_okafor
  open_pair(tab, :tea, :doctor)
  expect guide_text(tab) == "Try another pair. {ask_okafor}"
  open_pair(tab, :well, :tea)
  expect guide_text(tab) == ask_okafor

  for label in ["Which blind?", "Why?"] {
    tab.click(label)
    said = guide_text(tab)
    open_pair(tab, :tea, :doctor)
    expect guide_text(tab) == said and not said.contains("Try another pair.")
  }
}

test "opening another pair keeps the hint, and asking again there gives its own, uncounted" {
  tab = open_tab("/")
  open_pair(tab, :tea, :doctor)
  tab.click("Hint")
  open_pair(tab, :well, :tea)
  expect guide_text(tab) == "Try another pair. {ask_pym}"
  tab.click("Which blind?")
  expect compared_rows(tab) == ["Come for tea", "Get a doctor"]
  expect cells_with(tab, "target") == ["tea D"]

  tab.click("Put the hint away")
  open_pair(tab, :well, :tea)
  tab.click("Hint")
  expect guide_text(tab) == ask_okafor
  expect finish(tab) == "with 1 hint"
}

test "one table gives a different hint for a picked remark, an open pair and no pair" {
  (opener, name, ending) = each(
    (some(remark(3, 2)), "Dr. Rao", "Raise it: cat B"),
    (some(pair_button(:tea, :doctor)), "Mr. Okafor", "Lower it: doctor D"),
    (none, "Mr. Okafor", "Raise it: well A"),
  )

  tab = open_tab("/?street=blossom&code=2")
  if opener is some(target) { tab.click(target) }
  tab.press("h")
  expect guide_text(tab) == "Ask {name}, whose view is enough to force a blind."
  expect follow(tab) == ending
}

test "a hint about the open pair can need two neighbors, and pays no heed to a false note" {
  tab = open_tab("/?street=maple&code=1")
  note(tab, :well, :shopping, "...=..")
  expect shown_places(tab)[3] == "match"
  tab.click("Hint")
  expect guide_text(tab)
    == "Ask Dr. Novak and Mr. Haddad. Their views overlap at E and F, and together they force a blind."
  expect follow(tab) == "Lower it: well D"

  fresh = open_tab("/?street=maple&code=1", browser: "other")
  fresh.click("Hint")
  expect guide_text(fresh).starts_with("Ask Mr. Chen and Dr. Novak.")
  expect follow(fresh) == "Lower it: doctor E"
}

// Miss Pym and Dr. Rao together settle cat A, as guide.tests shows, but Mr. Okafor is enough alone.
test "a hint leaves the open pair if another needs fewer neighbors" {
  tab = open_tab("/")
  open_pair(tab, :well, :cat)
  tab.click("Hint")
  expect guide_text(tab) == "Try another pair. {ask_okafor}"

  set_blinds(tab, [".v..", "^..v"])
  tab.click("Hint")
  expect guide_text(tab).starts_with("Ask Miss Pym and Dr. Rao.")
}

test "a hint that names nobody can send the player to another pair too" {
  tab = open_tab("/")
  set_blinds(tab, [".vv.", "^.vv"])
  open_pair(tab, :shopping, :cat)
  tab.click("Hint")
  expect guide_text(tab).starts_with("Try another pair. You needn't ask anyone.")
}

test "a wrong blind still comes first, and its hint doesn't speak of pairs" {
  tab = open_tab("/")
  tab.click(blind(:shopping, 'A'))
  open_pair(tab, :tea, :doctor)
  tab.click("Hint")
  expect guide_text(tab)
    == "Before you ask anyone, check “Out of milk”. You have a blind wrong there."
  tab.click("Which blind?")
  expect cells_with(tab, "target") == ["shopping A"]
  expect compared_rows(tab) == ["Come for tea", "Get a doctor"]
}

test "the help says that a hint favors the open pair" {
  tab = open_tab("/")
  tab.click("How to play")
  expect tab.has_text(css(".help p"), "the hint is about that pair whenever it can be")
}

type Move = ask | put_away | press_pair | press_remark | escape

const moves: List<Move> = [
  :ask, :ask, :ask, :ask, :put_away, :press_pair, :press_remark, :press_remark, :escape,
]

// The model takes each hint from the game as it's asked for, and keeps it until it's put away.
data Player { open: Pair? = none, hint: Hint? = none, depth: Depth = :who }

test "in two tabs, opening and closing pairs changes neither a showing hint nor the count" {
  set_time_limit(120s)
  here = Address { street: :blossom, number: 2 }
  var play = TwoTabs("/?street=blossom&code=2", each(0..3), 6)
  var game = Game(generator.generate(here))
  var players = [Player {}, Player {}], hints = 0, is_counted = false
  for _ in 0..50 {
    (tab, move) = play.next_move(moves)
    (turn, was) = (play.turn, players[play.turn])
    match move {
      :ask => {
        tab.press("h")
        match (was.hint, was.depth) {
          (some(:lead(lead)), :why) => {
            game.mark(
              lead.step.blind,
              board.mark_for(game.puzzle.answer.is_raised(lead.step.blind)),
            )
            for edit player in players { player = Player { open: player.open } }
            is_counted = false
          }
          (some(hint), _) => {
            players[turn].open = hint.pair()
            players[turn].depth = if was.depth == :who { :which } else { :why }
          }
          (none, _) => {
            players[turn].hint = game.hint(open_pair: was.open)
            if not is_counted { hints += 1 }
            is_counted = true
          }
        }
      }
      :put_away => if was.hint is not none {
        tab.click("Put the hint away")
        players[turn] = Player { open: was.open }
      }
      :press_pair => {
        pair = code.pairs[play.rng.below(10)]
        tab.click(pair_button(pair.first, pair.second))
        players[turn].open = if was.open == pair { none } else { pair }
      }
      :press_remark => {
        speaker = play.rng.below(3)
        said = game.puzzle.remarks.filter(one => one.speaker == speaker)
        line = play.rng.below(said.size)
        tab.click(remark(speaker + 1, line + 1))
        players[turn].open = said[line].pair
      }
      :escape => if was.open is not none {
        tab.press("escape")
        players[turn].open = none
      }
    }

    wait(1s)
    for index, player in players {
      expect play.tabs[index].is_visible("Hint") == (player.hint is none)
      some(:lead(lead)) = player.hint else continue
      is_elsewhere = player.depth == :who and player.open is some(pair) and pair != lead.step.pair
      words = advice.advise(:lead(lead), player.depth, game, :blossom)
      expect guide_text(play.tabs[index])
        == "{if is_elsewhere { "Try another pair. " } else { "" }}{words}"
    }

    expect saved_hints(tab, here) == hints
  }

  expect hints > 1
}
