// The picture of one place, which the table and the help share.
import icons { Icon }
import ./notes { Note }

// How a place comes to show what it does. A screen reader says the words after the note's own.
pub table Standing | words: Str {
  empty            | ""
  worked_out       | ", worked out"
  noted            | ", noted"
  clashing         | ", noted, clashes"
}

pub view NoteArt(note: Note, standing: Standing) {
  <span class="note is-{standing.name}" aria-hidden="true">
    if note != :blank {
      <span class="signs">
        <Icon name={if note == :matching { icons.equal } else { icons.equal_not }}/>
        if standing == :clashing { <b>"!"</b> }
      </span>
      <span class="word">{note.word}</span>
    }
  </span>
}
