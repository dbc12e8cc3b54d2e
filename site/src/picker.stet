// The dialog in which to choose a puzzle, which also shows how far the player has come.
import ./address { Address, codes_per_street }
import ./saves
import ./wide_dialog { WideDialog }
import ./streets { Street }
import ./tree_art { Crown }

pub view Picker(current: Address, on.close) {
  <WideDialog title="Choose a code" on.close={on.close()}>
    <div class="streets">
      for street in Street.all {
        <StreetCodes street={street} current={current} on.pick={on.close()}/>
      }
    </div>
    <p class="muted">
      "A lit window is a code that you've solved, and a half-raised blind is one that you've begun."
    </p>
  </WideDialog>
}

view StreetCodes(street: Street, current: Address, on.pick) {
  <section class="street season-{street.season}">
    <svg viewBox="0 0 200 56" aria-hidden="true">
      for index in 0..street.trees().size {
        x = 100.0 + (F64(index) - F64(street.trees().size - 1) / 2.0) * 42.0
        <path d="M{x} 56V34"/>
        <Crown x={x} y={26.0} half_width={17.0} half_height={19.0}/>
      }
    </svg>
    <h3>{street.title}</h3>
    <p>"{street.width} windows, {street.neighbors().size} neighbors"</p>
    <div class="codes">
      for number in 1..=codes_per_street {
        address = Address { street, number }
        progress = saves.book.entry(address).progress()
        <a
          class="is-{progress.name}"
          href={address.link()}
          aria-label="{address.title()}, {progress.name}"
          aria-current={if address == current { "page" }}
          on.click={on.pick()}
        >
          "{number}"
        </a>
      }
    </div>
    <p class="solved">"{saves.book.solved_on(street)} of {codes_per_street} solved"</p>
  </section>
}
