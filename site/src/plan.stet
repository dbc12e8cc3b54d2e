// The street from above, with a line of sight from each doorstep to each window that it sees.
import ./remarks { Speaker }
import ./session { session }
import ./sight { Point, Tree, house_front, house_middle }
import ./streets { Street }
import ./tree_art { Crown }
import ./windows { Windows }
import ./wording

const lane = "M73 -400V150A247 175 0 0 0 567 150V-400"

// These are only for decoration, and stand well clear of every line of sight.
const shrubs = [
  Tree { x: 20.0, y: 44.0, radius: 13.0 },
  Tree { x: 34.0, y: 70.0, radius: 8.0 },
  Tree { x: 24.0, y: 168.0, radius: 10.0 },
  Tree { x: 616.0, y: 60.0, radius: 12.0 },
  Tree { x: 614.0, y: 160.0, radius: 10.0 },
  Tree { x: 26.0, y: 404.0, radius: 15.0 },
  Tree { x: 52.0, y: 416.0, radius: 9.0 },
  Tree { x: 612.0, y: 402.0, radius: 14.0 },
]

pub view StreetPlan(play: session) {
  <svg class="plan" viewBox="0 0 640 432" role="group" aria-label="A plan of {play.street.title}">
    <rect class="gardens" x="-200" y="-400" width="1040" height="1232"/>
    <path class="green" d={lane}/>
    <path class="curb" d={lane}/>
    <path class="lane" d={lane}/>
    for index, shrub in shrubs key index { <Treetop tree={shrub}/> }
    <House street={play.street}/>
    for speaker, neighbor in play.neighbors key speaker {
      <g
        class="sight neighbor-{speaker}"
        class.lit={play.speakers.has(Speaker(speaker))}
        class.aside={not play.speakers.is_empty() and not play.speakers.has(Speaker(speaker))}
      >
        <SightLines
          street={play.street}
          door={neighbor.door}
          seen={play.game.puzzle.views[speaker]}
        />
      </g>
    }
    for index, tree in play.street.trees() key index { <Treetop tree={tree}/> }
    for speaker in 0..play.neighbors.size { <Cottage play={play} speaker={speaker}/> }
  </svg>
}

view House(street: Street) {
  live span = sight.house_span(street.width)
  live ridge = "M{@span.left} 22l26 30H{@span.right - 26.0}l26-30M{@span.left} 82l26-30M{@span.right} 82l-26-30"

  <rect class="shade" x={@span.left + 4.0} y="27" width={@span.width()} height="74" rx="3"/>
  <rect class="wall" x={@span.left} y="60" width={@span.width()} height={house_front - 60.0}/>
  <rect class="roof" x={@span.left - 3.0} y="20" width={@span.width() + 6.0} height="60" rx="3"/>
  <path class="ridge" d={@ridge}/>
  <text class="resident" x={house_middle} y="43">{street.resident}</text>
  for window in 0..street.width {
    at = sight.window_span(street.width, window)
    <rect class="pane" x={at.left} y={house_front - 21.0} width={at.width()} height="22" rx="3"/>
    <text class="letter" x={at.middle()} y={house_front - 4.5}>{windows.letter(window)}</text>
  }
}

view SightLines(street: Street, door: Point, seen: Windows) {
  for window in windows.list(seen) {
    at = sight.window_span(street.width, window)
    <polygon points="{door.x},{door.y} {at.left},{house_front} {at.right},{house_front}"/>
    <line x1={door.x} y1={door.y} x2={at.middle()} y2={house_front}/>
  }
}

view Treetop(tree: Tree) {
  <circle class="shade" cx={tree.x + 2.0} cy={tree.y + 3.0} r={tree.radius * 0.92}/>
  <Crown x={tree.x} y={tree.y} half_width={tree.radius} half_height={tree.radius}/>
}

view Cottage(play: session, speaker: Speaker) {
  live neighbor = play.neighbors[speaker]

  // Each cottage faces the middle of the house.
  live facing = ((house_middle - @neighbor.door.x) / (@neighbor.door.y - house_front)).atan()

  <g
    id="cottage-{speaker}"
    class="cottage neighbor-{speaker}"
    transform="translate({@neighbor.door.x} {@neighbor.door.y})"
    role="button"
    tabindex="0"
    aria-label="{@neighbor.name}'s house, which sees {wording.letters(play.game.puzzle.views[speaker])}"
    on.click={play.peek_from(speaker)}
    on.keydown.enter.prevent={play.peek_from(speaker)}
    on.keydown.space.prevent={play.peek_from(speaker)}
    on.pointerenter={play.picture.point_at(speaker)}
    on.pointerleave={play.picture.point_at(none)}
  >
    <g transform="rotate({@facing.to_degrees()})">
      <rect class="shade" x="-27" y="9" width="58" height="38" rx="3"/>
      <rect class="tiles" x="-29" y="6" width="58" height="38" rx="3"/>
      <path class="shade" d="M-29 44l14-19h30l14 19z"/>
      <path class="ridge" d="M-28 7l13 18h30l13-18"/>
      <rect class="chimney" x="11" y="29" width="7" height="7" rx="1"/>
      <circle class="doorstep" r="6"/>
    </g>
    <text class="name" x={@facing.sin() * -48.0} y="68">{@neighbor.name}</text>
  </g>
}
