// The table of messages against windows, drawn as a house with a floor for each message.
import extra/data_table/cells { Cell }
import ./blind_art { WindowArt }
import ./board { Mark }
import ./code { Blind, Message }
import ./grid_keys
import ./labels { MessageName, VerdictMark }
import ./note_row { NoteRow }
import ./remarks { Speaker }
import ./session { session }
import ./windows
import ./wording

// A click goes round the marks one way, and a right click the other.
table after(mark: Mark) -> Mark {
  :unknown => :raised
  :raised  => :lowered
  :lowered => :unknown
}

table mark_for_key(key: Str) -> Mark? {
  "r" or "R"              => :raised
  "l" or "L"              => :lowered
  "Backspace" or "Delete" => :unknown
  else                    => none
}

fn id_of(blind: Blind) -> HtmlName { "blind-{blind.message.name}-{blind.window}" }

pub view CodeTable(play: session) {
  // The Tab key stops at only this blind, and the arrow keys move among the rest.
  var cursor = Blind { message: :well, window: 0 }
  live width = play.game.board.width
  live twins = play.game.board.twins()

  fn press(key: KeyEvent) {
    grid_keys.press(
      key,
      Cell { line: Int(@cursor.message), column: @cursor.window },
      Cell { line: code.message_count - 1, column: @width - 1 },
      mark_for_key,
      mark => play.mark(@cursor, mark),
      cell => id_of(Blind { message: Message.all[cell.line], window: cell.column }),
    )
  }

  <div class="house">
    <div class="roof"></div>
    <table id="blinds" aria-label="Your table of messages against windows">
      <thead>
        <tr>
          <th scope="col">"Window"</th>
          for window in 0..@width { <th scope="col">{windows.letter(window)}</th> }
        </tr>
      </thead>
      <tbody on.keydown={press(event)}>
        for message in Message.all {
          <tr
            class.aside={play.lit.dims(message)}
            class.compared={play.comparing.open_pair?.has(message) == true}
            class.twin={@twins.any(pair => pair.has(message))}
          >
            <th scope="row"><MessageName message={message}/></th>
            for window in 0..@width {
              blind = Blind { message, window }
              <BlindCell
                play={play}
                blind={blind}
                is_tab_stop={blind == @cursor}
                on.enter={@cursor = blind}
              />
            }
          </tr>
        }
      </tbody>
      <tfoot>
        <NoteRow play={play}/>
        for speaker in 0..play.neighbors.size { <ViewRow play={play} speaker={speaker}/> }
      </tfoot>
    </table>
  </div>
}

view BlindCell(play: session, blind: Blind, is_tab_stop: Bool, on.enter) {
  live mark = play.game.board.mark(blind)
  live is_given = play.game.is_given(blind)
  live state = if @is_given { "{@mark.name}, given" } else { "{@mark.name}" }

  <td
    class.target={play.lit.target == blind}
    class.counted={play.lit.counts(blind)}
    class.unseen={not windows.has(play.picture.in_view, blind.window)}
  >
    <button
      id={id_of(blind)}
      class="plain blind"
      aria-disabled={@is_given or play.sheet.is_solved}
      aria-label="{blind.message.words}, window {windows.letter(blind.window)}: {@state}"
      tabindex={if is_tab_stop { 0 } else { -1 }}
      on.focus={on.enter()}
      on.click={play.mark(blind, after(@mark))}
      on.contextmenu.prevent={play.mark(blind, after(after(@mark)))}
    >
      <svg viewBox="0 0 40 48" aria-hidden="true">
        <WindowArt mark={@mark} is_given={@is_given}/>
      </svg>
    </button>
  </td>
}

// Lines up a neighbor's view under the windows, with what they say of the pair that's being
// compared.
view ViewRow(play: session, speaker: Speaker) {
  live said = play.game.puzzle.remarks.first_where(
    remark => remark.speaker == speaker and remark.pair == play.lit.lined_up
  )

  <tr class="neighbor-{speaker}" class.aside={play.lit.lined_up is not none and @said is none}>
    <th scope="row">
      {play.neighbors[speaker].name}
      if play.lit.lined_up is none { <span class="verb" aria-hidden="true">" sees"</span> }
      if @said is some(remark) {
        verdict = play.sheet.worked.judge(remark)
        <span class="said is-{verdict.name}">
          <b class="tally">{wording.tally(remark.count)}</b>
          <VerdictMark verdict={verdict}/>
        </span>
      }
    </th>
    for window in 0..play.game.board.width {
      <td>
        if windows.has(play.game.puzzle.views[speaker], window) {
          <div class="seen"><span class="sr-only">"sees "</span>{windows.letter(window)}</div>
        }
      </td>
    }
  </tr>
}
