// The front of the house at dusk, showing one message of the player's table.
import ./blind_art { WindowArt }
import ./board { Board }
import ./code { Blind, Message }
import ./sight { Span, house_middle }
import ./tree_art { Crown }
import ./windows { Windows }
import ./wording

// Across, the scene uses the plan's units, so that each tree covers just the stretch that it hides.
const window_level = 126.0
pub const ground_level = 226.0
const widest_crown = 140.0

pub view Scene(
  board: Board,
  message: Message,
  seen: Windows,
  shadows: List<Span>,
  children: view(),
) {
  live house = sight.house_span(board.width)
  live description = wording.series(
    windows.list(seen)
      .map(window => "{windows.letter(window)} {board.mark(Blind { message, window }).name}")
  )

  <svg
    class="scene"
    viewBox="{@house.left - 44.0} 0 {@house.width() + 88.0} 264"
    preserveAspectRatio="xMidYMax meet"
    role="img"
    aria-label="{message.words}: {@description}"
  >
    <Landscape/>
    <Facade span={@house}/>
    for window in windows.list(seen) {
      middle = sight.window_span(board.width, window).middle()
      <g
        class="at-{window}"
        transform="translate({middle - 17.0} {window_level - 20.0}) scale(0.85)"
      >
        <WindowArt mark={board.mark(Blind { message, window })}/>
        <text x="20" y="63">{windows.letter(window)}</text>
      </g>
    }
    for index, shadow in shadows key index { <StandingTree shadow={shadow}/> }
    children()
  </svg>
}

view Landscape() {
  <circle class="moon" cx="96" cy="62" r="15"/>
  <path class="hills" d="M-400 230V190Q-100 130 100 180T420 170T760 175T1040 160V230z"/>
  <rect class="lawn" x="-400" y={ground_level - 4.0} width="1440" height="80"/>
  for stone in 1..=3 {
    <ellipse
      class="footpath"
      cx={house_middle}
      cy={ground_level + F64(stone) * 10.5}
      rx={12 + stone * 4}
      ry="3.8"
    />
  }
}

view Facade(span: Span) {
  <rect class="chimney" x={span.right - 72.0} y="34" width="20" height="34"/>
  for puff in 0..3 {
    <circle class="smoke puff-{puff}" cx={span.right - 62.0} cy="28" r="6"/>
  }
  <rect class="wall" x={span.left} y="90" width={span.width()} height={ground_level - 90.0}/>
  <path class="roof" d="M{span.left - 12.0} 96l34-44H{span.right - 22.0}l34 44z"/>
  <path class="eaves" d="M{span.left} 98H{span.right}M{span.left} 170H{span.right}"/>
  for step in 0..(span.width() / 20.0).to_int_clamped(0, 40) {
    x = span.left + 17.0 + F64(step) * 20.0
    <circle class="hedge" cx={x} cy={ground_level - F64(6 + step % 3 * 2)} r="12"/>
    <circle class="berry" cx={x + 2.0} cy={ground_level - F64(9 + step % 4 * 2)} r="1.7"/>
  }
  <g transform="translate({house_middle} {ground_level})">
    <path class="porch" d="M-21 2v-36a21 19 0 0 1 42 0v36z"/>
    <path class="door" d="M-15 2v-35a15 14 0 0 1 30 0v35z"/>
    <circle class="knob" cx="9" cy="-17" r="1.8"/>
  </g>
}

// A tree that's close by or far to one side hides a long stretch, which takes several crowns.
view StandingTree(shadow: Span) {
  live radius = min(shadow.width() / 2.0, widest_crown / 2.0)
  live spread = shadow.width() - @radius * 2.0
  live gaps = (@spread / @radius / 1.25).ceil().to_int_clamped(0, 20)
  live girth = (shadow.width() / 14.0).clamp(4.0, 13.0)

  <g class="tree">
    <ellipse class="shade" cx={shadow.middle()} cy="250" rx={shadow.width() * 0.35} ry="6"/>
    <path
      class="trunk"
      d="M{shadow.middle() - @girth * 1.6} 250q{@girth} -30 {@girth * 0.8} -110h{@girth * 1.6}q{@girth * -0.2} 80 {@girth * 0.8} 110z"
    />
    for index in 0..=@gaps {
      is_inner = 0 < index < @gaps
      <Crown
        x={shadow.left + @radius + @spread * F64(index) / F64(max(@gaps, 1))}
        y={if is_inner { window_level - F64(6 + index % 2 * 16) } else { window_level }}
        half_width={@radius}
        half_height={if is_inner { 80.0 } else { max(@radius, 52.0) }}
      />
    }
  </g>
}
