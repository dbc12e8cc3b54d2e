// How to play.
import widgets/shortcuts
import ./blind_art { WindowArt }
import ./board { Mark }
import ./commands { commands }
import ./commentary
import ./wide_dialog { WideDialog }

pub view Help(on.close) {
  <WideDialog title="How to play" on.close={on.close()}>
    <div class="help">
      <section>
        <p>
          "An old woman signals five messages by raising different blinds, and "
          <b>"no two messages use the same set."</b>
          " Fill in her code. There's just one answer, and you never have to guess."
        </p>
        <ul class="legend">
          <Sample mark={:unknown} label="Unknown"/>
          <Sample mark={:raised} label="Raised"/>
          <Sample mark={:lowered} label="Lowered"/>
          <Sample mark={:raised} label="Given" is_given={true}/>
        </ul>
        <p>
          "Trees hide some windows from each neighbor, and "
          <b>"a remark counts only the windows that its speaker sees."</b>
          " {commentary.about_silence}"
          " Press a remark to light up the blinds that it counts. Peek from a doorstep to see how your table looks from there."
        </p>
        <h3>"When you're stuck"</h3>
        <p>
          "Look for two neighbors who speak of the same two messages. If one sees a single difference in A and B, and the other sees two in A, B and C, then C has to differ."
        </p>
      </section>
      <section class="keys">
        <h3>"Keys"</h3>
        <p>"In the table, the arrows move, R raises, L lowers and Backspace clears."</p>
        <shortcuts.Sheet commands={commands}/>
      </section>
    </div>
  </WideDialog>
}

view Sample(mark: Mark, label: Str, is_given: Bool = false) {
  <li>
    <svg viewBox="0 0 40 48" aria-hidden="true"><WindowArt mark={mark} is_given={is_given}/></svg>
    {label}
  </li>
}
