// How to play.
import widgets/shortcuts
import ./blind_art { WindowArt }
import ./board { Mark }
import ./commands { commands }
import ./commentary
import ./note_art { NoteArt }
import ./wide_dialog { WideDialog }

pub view Help(on.close) {
  <WideDialog title="How to play" on.close={on.close()}>
    <div class="help">
      <section>
        <p>
          "An old woman signals five messages by raising different blinds, and "
          <b>"no two messages use the same set."</b>
          " Fill in her code. There's just one answer, and you never have to guess."
        </p>
        <ul class="legend">
          <Sample mark={:unknown} label="Unknown"/>
          <Sample mark={:raised} label="Raised"/>
          <Sample mark={:lowered} label="Lowered"/>
          <Sample mark={:raised} label="Given" is_given={true}/>
        </ul>
        <p>
          "Trees hide some windows from each neighbor, and "
          <b>"a remark counts only the windows that its speaker sees."</b>
          " {commentary.about_silence}"
          " Press a remark to light up the blinds that it counts. Peek from a doorstep to see how your table looks from there."
        </p>
        <h3>"Notes"</h3>
        <p>
          "You'll often learn that two messages match or differ at a window before you know either blind. Press their pair, or a remark about them, and then press the place under that window."
        </p>
        <ul class="legend">
          <li><NoteArt note={:matching} standing={:noted}/>"Match"</li>
          <li><NoteArt note={:differing} standing={:noted}/>"Differ"</li>
          <li><NoteArt note={:differing} standing={:worked_out}/>"Worked out"</li>
          <li><NoteArt note={:matching} standing={:clashing}/>"Clashing"</li>
        </ul>
        <p>
          "What follows from your notes and blinds is worked out for you, and the remarks' ticks and crosses heed it. "
          <b>"A note sets no blind until you press “Fill in from notes”,"</b>
          " which sets all that are forced, and isn't a hint. If the notes at a window can't all be kept, they clash, and count for nothing until you mend them."
        </p>
        <h3>"When you're stuck"</h3>
        <p>
          "Look for two neighbors who speak of the same two messages. If one sees a single difference in A and B, and the other sees two in A, B and C, then C has to differ."
          " If a pair is open when you ask for a hint, the hint is about that pair whenever it can be, though a wrong blind or a pair that needs fewer neighbors comes first."
        </p>
      </section>
      <section class="keys">
        <h3>"Keys"</h3>
        <p>"In the table, the arrows move, R raises, L lowers and Backspace clears."</p>
        <p>"In the notes, the arrows move, M is match, D is differ and Backspace clears."</p>
        <shortcuts.Sheet commands={commands}/>
      </section>
    </div>
  </WideDialog>
}

view Sample(mark: Mark, label: Str, is_given: Bool = false) {
  <li>
    <svg viewBox="0 0 40 48" aria-hidden="true"><WindowArt mark={mark} is_given={is_given}/></svg>
    {label}
  </li>
}
