// The picture of one window, which the table and the doorstep views share.
import ./board { Mark }

// Draws a window 40 wide and 48 high. Every part is always there, so that the blind can roll.
pub view WindowArt(mark: Mark, is_given: Bool = false) {
  <g class="window is-{mark.name}">
    <rect class="frame" x="1" y="1" width="38" height="43" rx="2.5"/>
    <rect class="glass" x="4" y="4" width="32" height="37"/>
    <circle class="glow" cx="20" cy="26" r="11"/>
    <path class="bars" d="M20 4v37M4 24h32"/>
    <text class="query" x="20" y="29">"?"</text>
    <g class="cloth">
      <rect x="4" y="4" width="32" height="33"/>
      <path d="M9.3 4v33M20 4v33M30.7 4v33"/>
    </g>
    <g class="hem">
      <path d="M4 36h32v2a4 3 0 0 1-8 0a4 3 0 0 1-8 0a4 3 0 0 1-8 0a4 3 0 0 1-8 0z"/>
      <circle cx="20" cy="36" r="1.5"/>
    </g>
    <rect class="sill" x="0" y="42" width="40" height="3.5" rx="1.2"/>
    if is_given { <WindowBox/> }
  </g>
}

view WindowBox() {
  <g class="window-box">
    for x in [5, 11, 17, 23, 29, 35] {
      <circle class="leaf" cx={x} cy="41" r="3.4"/>
      <circle class="petal" cx={x} cy={39 + x % 4 / 2} r="1.8"/>
    }
    <path d="M0 42h40l-2 6h-36z"/>
  </g>
}
