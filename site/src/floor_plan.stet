// The shaded floor. Each square is a button, and the arrow keys move among them.
import browser
import icons { Icon }
import ../../share/floor { Tile }
import ../../share/reach { Reach }
import ../../share/soundscape { Reading, Soundscape }
import ../../share/square { Direction, Square, column_letter }
import ./dragging { Span, dragging }
import ./marks { Marks }
import ./previewing { Offer, Offers }
import ./shading { shade_of }
import ./token { Token }

// `mine` has the ids of the user's own exhibits. The paths of the noise and a visitor's route are
// drawn to the one that's `selected`. In a preview, `leaving` is the square that it's really on.
// `on.escape` comes during a drag, which it cancels, or while a square `is_picked`.
pub view FloorPlan(
  scape: Soundscape,
  reach: Reach,
  marks: Marks,
  mine: [Text] = [],
  selected: Str = "",
  offers: Offers = Map(),
  leaving: Square? = none,
  is_picked: Bool = false,
  on.pick: Square,
  on.grab: Square,
  on.drag: Span,
  on.drop: Span?,
  on.escape,
) {
  var focused = Square { column: 0, row: 0 }
  live ground = scape.ground
  live listener = scape.reading_of(selected)
  live pointer = dragging(on.grab: on.grab(value), on.drag: on.drag(value), on.drop: on.drop(value))

  // The Tab key stops at just one square, which has to be there even if the floor has shrunk.
  live tab_stop = if @ground.tile(@focused) is none {
    Square { column: 0, row: 0 }
  } else {
    @focused
  }

  fn go(direction: Direction) {
    next = @tab_stop.step(direction) else return
    if @ground.tile(next) is not none { Window.focus("square-{next.index()}") }
  }

  // A tooltip keeps Escape from the page's elements, so this hears it at the window, on its way
  // down.
  task hear_escape {
    window.on_keydown(press => if press.key == "Escape" { escape(press) }, capture: true)
  }

  fn escape(press: KeyboardEvent) {
    if not @pointer.is_on and not is_picked { return }
    if document.query_selector("dialog[open], [role=menu]") is not none { return }
    press.stop_propagation()
    @pointer.cancel()
    on.escape()
  }

  <div class="strut" style.top="{@pointer.kept_scroll}px"></div>
  <div class="plan-frame">
    <div class="plan" style.--columns={@ground.width} style.--rows={@ground.depth}>
      <div class="letters" aria-hidden="true">
        for column in 0..@ground.width { <span>{column_letter(column)}</span> }
      </div>
      <div class="numbers" aria-hidden="true">
        for row in 1..=@ground.depth { <span>"{row}"</span> }
      </div>
      <div
        class="squares"
        role="group"
        aria-label="Floor plan"
        on.keydown.up.prevent={go(:up)}
        on.keydown.down.prevent={go(:down)}
        on.keydown.left.prevent={go(:left)}
        on.keydown.right.prevent={go(:right)}
        on.pointercancel={@pointer.cancel()}
      >
        for spot in @ground.squares() key spot.index() {
          <FloorSquare
            scape={scape}
            marks={marks}
            spot={spot}
            mine={mine}
            offer={offers.get(spot)}
            is_left={leaving == spot}
            is_square_out_of_reach={reach.is_square_out_of_reach(spot)}
            is_exhibit_out_of_reach={reach.taken.has(spot) and reach.is_exhibit_out_of_reach(spot)}
            tabindex={if spot == @tab_stop { 0 } else { -1 }}
            on.focus={@focused = spot}
            aria-current={if @listener?.exhibit.square == spot { "true" }}
            on.click={if @pointer.is_pick(event) { on.pick(spot) }}
            on.pointerdown={@pointer.press(spot, event)}
            on.pointerenter={@pointer.enter(spot)}
          />
        }
        if @listener is some(reading) {
          <Paths scape={scape} reach={reach} listener={reading}/>
        }
      </div>
    </div>
  </div>
}

view FloorSquare(
  scape: Soundscape,
  marks: Marks,
  spot: Square,
  mine: [Text],
  offer: Offer?,
  is_left: Bool,
  is_square_out_of_reach: Bool,
  is_exhibit_out_of_reach: Bool,
  ...button,
) {
  live tile = scape.ground.tile(spot) else :open
  live level = scape.level_at(spot)
  live occupant = scape.reading_on(spot)
  live contents = match (@occupant, @tile) {
    (some(reading), _) => describe(reading)
    (none, :partition) => "partition"
    (none, :walkway) => "walkway, noise {@level}"
    (none, :entrance) => "entrance, noise {@level}"
    (none, :open) if is_left => "noise {@level}, the square that it's leaving"
    (none, :open) => if offer is some(Offer { fit, hears }) {
      "noise {@level}, would hear {hears}, {fit.words}"
    } else {
      "noise {@level}"
    }
  }

  live label = if is_square_out_of_reach or is_exhibit_out_of_reach {
    "{@contents}, out of reach"
  } else {
    @contents
  }

  <button
    id="square-{spot.index()}"
    class="plain square {@tile.name} shade-{shade_of(@level)}"
    aria-label="{spot.name()}: {@label}"
    data-tip={if @occupant is not none { @label }}
    ...
  >
    if is_square_out_of_reach { <span class="square-out-of-reach"></span> }
    if is_exhibit_out_of_reach { <span class="exhibit-out-of-reach"></span> }
    if @occupant is some(reading) {
      placed = reading.exhibit
      <Token mark={marks.of(placed.id, placed.details.name)} is_mine={mine.has(placed.id)}/>
      if reading.is_drowned() { <span class="excess">"+{reading.excess()}"</span> }
    } else if @tile == :entrance {
      <span class="door">
        <Icon name={icons.door_open}/> if @level > 0 { "{@level}" }
      </span>
    } else if offer is some(Offer { fit, hears }) {
      <span class="offer {fit.name}">"{hears}"</span>
    } else if @level > 0 {
      <span class="level">"{@level}"</span>
    }
    if is_left { <span class="leaving"></span> }
  </button>
}

fn describe(reading: Reading) -> Text {
  details = reading.exhibit.details
  "{details.name} hears {reading.hears} and tolerates {details.tolerance}"
}

// A line from each exhibit that the listener hears. The more it hears, the thicker the line. A
// visitor's route is dotted, and keeps off the middle of the squares, where those lines run.
view Paths(scape: Soundscape, reach: Reach, listener: Reading) {
  live frame = "-0.5 -0.5 {scape.ground.width} {scape.ground.depth}"
  live route = reach.route_to(listener.exhibit.square)
  live lines = scape.shares_to(listener).map(share => Line {
    id: share.from.id,
    points: points_of(scape.path_of(share)),
    width: 0.05 + 0.012 * F64(min(share.amount, 12)),
  })

  <svg class="paths" viewBox={@frame} aria-hidden="true">
    for line in @lines {
      <path class="rim" d="M{line.points}" stroke-width={line.width + 0.08}/>
    }
    for line in @lines {
      <polyline points={line.points} stroke-width={line.width}/>
    }
  </svg>
  if not @route.is_empty() {
    <svg class="paths raised" viewBox={@frame} aria-hidden="true">
      <Route steps="M{points_of(@route + [listener.exhibit.square])}"/>
    </svg>
  }
}

data Line { key id: Text, points: Text, width: F64 }

fn points_of(squares: [Square]) -> Text {
  squares.map(spot => "{spot.column},{spot.row}").join(" ")
}

view Route(steps: Str) {
  <g class="route" transform="translate(-0.36 -0.36)">
    <path class="rim" d={steps}/>
    <path class="dots" d={steps}/>
  </g>
}

// `children` are any further entries.
pub view Legend(reach: Reach, children: view()) {
  <ul class="legend" aria-label="Key">
    <li>
      "Noise"
      <span class="scale">
        for least in shading.thresholds {
          <span class="shade-{shade_of(least)}">
            "{least}" if least > 0 { "+" }
          </span>
        }
      </span>
    </li>
    <li><Swatch tile={:entrance}/>"Entrance"</li>
    <li><Swatch tile={:walkway}/>"Walkway"</li>
    <li><Swatch tile={:partition}/>"Partition"</li>
    <li><span class="excess">"+2"</span>"Over its tolerance"</li>
    if reach.has_entrance {
      <li><span class="swatch shade-0 square-out-of-reach"></span>"Out of visitors' reach"</li>
    }
    if not reach.leaves_none_out() {
      <li>
        <span class="swatch exhibit-out-of-reach"></span>"An exhibit that would be out of reach"
      </li>
    }
    children()
  </ul>
}

// The key's entries for the lines that are drawn to the selected exhibit.
pub view LinesLegend(has_route: Bool) {
  <li>
    <svg class="sample" viewBox="-0.2 -0.2 1.15 0.4" aria-hidden="true">
      <polyline points="0,0 0.75,0" stroke-width="0.12"/>
    </svg>
    "A path of noise"
  </li>
  if has_route {
    <li>
      <svg class="sample" viewBox="-0.56 -0.56 1.15 0.4" aria-hidden="true">
        <Route steps="M0,0 0.76,0"/>
      </svg>
      "A visitor's route"
    </li>
  }
}

pub view Swatch(tile: Tile) {
  if tile == :entrance {
    <span class="swatch door"><Icon name={icons.door_open}/></span>
  } else {
    <span class="swatch shade-0 {tile.name}"></span>
  }
}
