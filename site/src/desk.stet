// Lays out one puzzle.
import icons { Icon }
import widgets/tooltips
import ./address { Address }
import ./code_table { CodeTable }
import ./doorstep { Doorstep }
import ./finale { Finale }
import ./guide { Guide }
import ./neighbor_cards { NeighborCards }
import ./picker { Picker }
import ./plan { StreetPlan }
import ./session { session }

pub view Desk(address: Address) {
  live play = session(address)
  var is_picking = false

  <main class="desk season-{address.street.season}">
    <header>
      <h1>"A Code of Window Blinds"</h1>
      <button class="choose" aria-haspopup="dialog" on.click={@is_picking = true}>
        {address.title()}<Icon name={icons.chevron_down}/>
      </button>
      <Tool
        label="Undo"
        icon={icons.undo_2}
        disabled={not @play.history.can_undo()}
        on.click={@play.step_back()}
      />
      <Tool
        label="Redo"
        icon={icons.redo_2}
        disabled={not @play.history.can_redo()}
        on.click={@play.step_forward()}
      />
      <Tool
        label="Start over"
        icon={icons.eraser}
        disabled={@play.game.is_untouched()}
        on.click={@play.start_over()}
      />
    </header>
    <section id="picture" class="picture" aria-label="The street" tabindex="-1">
      if @play.peeker is some(speaker) {
        <Doorstep play={@play} speaker={speaker}/>
      } else if @play.is_solved {
        <Finale play={@play}/>
      } else {
        <StreetPlan play={@play}/>
      }
    </section>
    <section class="table" aria-label="Your table"><CodeTable play={@play}/></section>
    <div class="guidance"><Guide play={@play} next={address.next()}/></div>
    <div class="talk"><NeighborCards play={@play}/></div>
    if @is_picking {
      <Picker current={address} on.close={@is_picking = false}/>
    }
    <tooltips.Tooltips/>
  </main>
}

view Tool(label: Str, icon: icons.Drawing, ...button) {
  <button class="ghost icon" aria-label={label} data-tip={label} ...><Icon name={icon}/></button>
}
