// The lines that are drawn to the selected exhibit, and their entries in the key. A square is one
// unit wide, and its middle is at its column and row.
import ../../share/reach { Reach }
import ../../share/soundscape { Reading, Soundscape }
import ../../share/square { Square }

// A line from each exhibit that the listener hears. The more it hears, the thicker the line. A
// visitor's route is dotted.
pub view Paths(scape: Soundscape, reach: Reach, listener: Reading) {
  live frame = "-0.5 -0.5 {scape.ground.width} {scape.ground.depth}"
  live route = reach.route_to(listener.exhibit.square)
  live lines = scape.shares_to(listener).map(share => Line {
    id: share.from.id,
    points: points_of(scape.path_of(share)),
    width: 0.05 + 0.012 * F64(min(share.amount, 12)),
  })

  <svg class="paths" viewBox={@frame} aria-hidden="true">
    for line in @lines {
      <path class="rim" d="M{line.points}" stroke-width={line.width + 0.08}/>
    }
    for line in @lines {
      <polyline points={line.points} stroke-width={line.width}/>
    }
  </svg>
  if not @route.is_empty() {
    <svg class="paths raised" viewBox={@frame} aria-hidden="true">
      // This keeps it off the middle of the squares, where the paths of noise run.
      <g transform="translate(-0.36 -0.36)">
        <Route steps="M{points_of(@route + [listener.exhibit.square])}"/>
      </g>
    </svg>
  }
}

data Line { key id: Text, points: Text, width: F64 }

fn points_of(squares: [Square]) -> Text {
  squares.map(spot => "{spot.column},{spot.row}").join(" ")
}

view Route(steps: Str) {
  <g class="route">
    <path class="rim" d={steps}/>
    <path class="dots" d={steps}/>
  </g>
}

// The key's entries for the lines that are drawn to the selected exhibit.
pub view LinesLegend(has_route: Bool) {
  <li>
    <svg class="sample" viewBox="-0.2 -0.2 1.15 0.4" aria-hidden="true">
      <polyline points="0,0 0.75,0" stroke-width="0.12"/>
    </svg>
    "A path of noise"
  </li>
  if has_route {
    <li>
      <svg class="sample" viewBox="-0.2 -0.2 1.15 0.4" aria-hidden="true">
        <Route steps="M0,0 0.76,0"/>
      </svg>
      "A visitor's route"
    </li>
  }
}
