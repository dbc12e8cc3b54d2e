// The row under the table, with a place for a note on the open pair at each window.
import icons { Icon }
import extra/data_table/cells { Cell }
import ./grid_keys
import ./labels { PairIcons }
import ./note_art { NoteArt, Standing }
import ./notes { Note, Place }
import ./session { session }
import ./windows
import ./wording

// A click goes round the notes one way, and a right click the other.
table after(note: Note) -> Note {
  :blank     => :matching
  :matching  => :differing
  :differing => :blank
}

table note_for_key(key: Str) -> Note? {
  "m" or "M"              => :matching
  "d" or "D"              => :differing
  "Backspace" or "Delete" => :blank
  else                    => none
}

fn id_of(window: windows.Window) -> HtmlName { "place-{window}" }

pub view NoteRow(play: session) {
  // The Tab key stops at only this window's place, and the arrow keys move among the rest.
  var cursor: windows.Window = 0
  live width = play.game.board.width

  fn press(key: KeyEvent, place: Place) {
    grid_keys.press(
      key,
      Cell { line: 0, column: place.window },
      Cell { line: 0, column: @width - 1 },
      note_for_key,
      note => play.sheet.note(place, note),
      cell => id_of(cell.column),
    )
  }

  // The row is always there, so that the page holds still and the focus has somewhere to go.
  <tr id="notes" class="notes" tabindex="-1">
    if play.comparing.open_pair is some(pair) {
      <th scope="row">
        <div>
          <span class="title">
            "Notes"<span class="sr-only">" on {wording.both(pair)}"</span><PairIcons pair={pair}/>
          </span>
          <button class="icon close" aria-label="Close this pair" on.click={play.comparing.close()}>
            <Icon name={icons.x}/>
          </button>
        </div>
      </th>
      for window in 0..@width {
        place = Place { pair, window }
        <td>
          <PlaceButton
            play={play}
            place={place}
            tabindex={if window == @cursor { 0 } else { -1 }}
            on.focus={@cursor = window}
            on.keydown={press(event, place)}
          />
        </td>
      }
    } else {
      <td class="invitation" colspan={@width + 1}>
        "Press a pair or a remark, to note where two messages match or differ."
      </td>
    }
  </tr>
}

view PlaceButton(play: session, place: Place, ...button) {
  live note = play.game.notes.at(place)
  live shown = if @note == :blank { play.sheet.worked.settled(place) } else { @note }
  live standing: Standing = match @note {
    :blank => if @shown == :blank { :empty } else { :worked_out }
    else => if windows.has(play.sheet.clashes, place.window) { :clashing } else { :noted }
  }

  <button
    id={id_of(place.window)}
    class="plain place"
    aria-disabled={play.sheet.is_solved}
    aria-label="{wording.both(place.pair)}, window {windows.letter(place.window)}: {@shown.word}{@standing.words}"
    on.click={play.sheet.note(place, after(@note))}
    on.contextmenu.prevent={play.sheet.note(place, after(after(@note)))}
    ...
  >
    <NoteArt note={@shown} standing={@standing}/>
  </button>
}
