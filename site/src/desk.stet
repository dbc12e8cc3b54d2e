// Lays out one puzzle, and runs the commands of its toolbar and its keys.
import icons { Icon }
import widgets/shortcuts
import widgets/tooltips
import ./address { Address }
import ./code_table { CodeTable }
import ./commands { Action, commands }
import ./doorstep { Doorstep }
import ./finale { Finale }
import ./framing
import ./guide { Guide }
import ./help { Help }
import ./neighbor_cards { NeighborCards }
import ./pair_list { PairList }
import ./picker { Picker }
import ./plan { StreetPlan }
import ./session { session }

type Dialog = picker | help

pub view Desk(address: Address) {
  live play = session(address)
  var dialog: Dialog? = none
  var listener = shortcuts.Listener()

  fn run(command: Action) {
    match command {
      :hint => @play.ask()
      :peek => @play.peek_next_door()
      :dismiss => @play.dismiss()
      :undo => @play.step_back()
      :redo => @play.sheet.step_forward()
      :choose => @dialog = :picker
      :help => @dialog = :help
    }
  }

  fn press(key: KeyEvent) {
    // Tab and the arrows are about to scroll to the focus.
    framing.measure_guide()
    command = @listener.press(key, commands) else return
    if command.repeats() or not key.repeat { framing.keeping_focus_in_sight(() => run(command)) }
  }

  <main
    class="desk season-{address.street.season}"
    class.needs-room={@play.comparing.open_pair is not none and @play.hint_stage is none}
    on.keydown={press(event)}
    on.mount={framing.follow_presses()}
  >
    <Toolbar play={@play} title={address.title()} on.run={run(value)}/>
    <Picture play={@play}/>
    <section class="table" aria-label="Your table"><CodeTable play={@play}/></section>
    <div class="lower">
      <div class="comparing"><PairList play={@play}/></div>
      <div class="guidance"><Guide play={@play} next={address.next()}/></div>
      <div class="talk"><NeighborCards play={@play}/></div>
    </div>
    match @dialog {
      none => {}
      some(:picker) => <Picker current={address} on.close={@dialog = none}/>
      some(:help) => <Help on.close={@dialog = none}/>
    }
    <tooltips.Tooltips/>
  </main>
}

view Toolbar(play: session, title: Str, on.run: Action) {
  <header>
    <h1>"A Code of Window Blinds"</h1>
    <button class="choose" aria-haspopup="dialog" on.click={on.run(:choose)}>
      {title}<Icon name={icons.chevron_down}/>
    </button>
    <Tool
      label="Undo"
      icon={icons.undo_2}
      disabled={not play.sheet.history.can_undo()}
      on.click={on.run(:undo)}
    />
    <Tool
      label="Redo"
      icon={icons.redo_2}
      disabled={not play.sheet.history.can_redo()}
      on.click={on.run(:redo)}
    />
    <Tool
      label="Start over"
      icon={icons.eraser}
      disabled={play.game.is_untouched()}
      on.click={play.sheet.start_over()}
    />
    <Tool label="How to play" icon={icons.circle_question_mark} on.click={on.run(:help)}/>
  </header>
}

view Tool(label: Str, icon: icons.Drawing, ...button) {
  <button class="ghost icon" aria-label={label} data-tip={label} ...><Icon name={icon}/></button>
}

view Picture(play: session) {
  <section id="picture" class="picture" aria-label="The street" tabindex="-1">
    match play.picture.subject {
      :plan => <StreetPlan play={play}/>
      :doorstep(speaker) => <Doorstep play={play} speaker={speaker}/>
      :finale => <Finale play={play}/>
    }
  </section>
}
