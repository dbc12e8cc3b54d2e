// The leaves of a tree, from above or from the side.

// The leaves stay inside the given size, so that they never seem to hide more than they do.
pub view Crown(x: F64, y: F64, half_width: F64, half_height: F64) {
  <g class="crown" transform="translate({x} {y}) scale({half_width / 20.0} {half_height / 20.0})">
    for turn in 0..360 by 30 {
      <circle class="leaves" cx="14" r="6" transform="rotate({turn})"/>
    }
    <circle class="leaves" r="15"/>
    for turn in 0..360 by 60 {
      <circle class="sunlit" cx="7" r="6" transform="translate(-2 -3) rotate({turn + 15})"/>
    }
    <circle class="sunlit" cx="-2" cy="-3" r="7"/>
    <path
      class="specks"
      d="M-9-6h0M3-11h0M10 2h0M-2 1h0M-8 9h0M5 11h0M13-7h0M-15 1h0M-4-15h0M4-3h0"
    />
  </g>
}
