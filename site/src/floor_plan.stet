// The grid of squares. Each square is a button, and the arrow keys move among them.
import ../../share/reach { Reach }
import ../../share/soundscape { Soundscape }
import ../../share/square { Direction, Square, column_letter }
import ./dragging { dragging }
import ./floor_square { FloorSquare }
import ./lines { Paths }
import ./marks { Marks }
import ./previewing { Offers }
import ./steadying { Strut }

// `mine` has the ids of the user's own exhibits. The paths of the noise and a visitor's route are
// drawn to the one that's `selected`. In a preview, `leaving` is the square that it's really on.
pub view FloorPlan(
  scape: Soundscape,
  reach: Reach,
  marks: Marks,
  drag: dragging,
  mine: [Text] = [],
  selected: Str = "",
  offers: Offers = Map(),
  leaving: Square? = none,
  on.pick: Square,
) {
  var focused = Square { column: 0, row: 0 }
  live ground = scape.ground
  live listener = scape.reading_of(selected)

  // The Tab key stops at just one square, which has to be there even if the floor has shrunk.
  live tab_stop = if @ground.tile(@focused) is none {
    Square { column: 0, row: 0 }
  } else {
    @focused
  }

  fn go(direction: Direction) {
    next = @tab_stop.step(direction) else return
    if @ground.tile(next) is not none { Window.focus("square-{next.index()}") }
  }

  <Strut steady={drag.steady}/>
  <div class="plan-frame">
    <div class="plan" style.--columns={@ground.width} style.--rows={@ground.depth}>
      <div class="letters" aria-hidden="true">
        for column in 0..@ground.width { <span>{column_letter(column)}</span> }
      </div>
      <div class="numbers" aria-hidden="true">
        for row in 1..=@ground.depth { <span>"{row}"</span> }
      </div>
      <div
        class="squares"
        role="group"
        aria-label="Floor plan"
        on.keydown.up.prevent={go(:up)}
        on.keydown.down.prevent={go(:down)}
        on.keydown.left.prevent={go(:left)}
        on.keydown.right.prevent={go(:right)}
        on.pointercancel={drag.cancel()}
      >
        for spot in @ground.squares() key spot.index() {
          <FloorSquare
            scape={scape}
            marks={marks}
            spot={spot}
            mine={mine}
            offer={offers.get(spot)}
            is_left={leaving == spot}
            is_square_out_of_reach={reach.is_square_out_of_reach(spot)}
            is_exhibit_out_of_reach={reach.taken.has(spot) and reach.is_exhibit_out_of_reach(spot)}
            tabindex={if spot == @tab_stop { 0 } else { -1 }}
            on.focus={@focused = spot}
            aria-current={if @listener?.exhibit.square == spot { "true" }}
            on.click={if drag.is_pick(event) { on.pick(spot) }}
            on.pointerdown={drag.press(spot, event)}
            on.pointerenter={drag.enter(spot)}
          />
        }
        if @listener is some(reading) {
          <Paths scape={scape} reach={reach} listener={reading}/>
        }
      </div>
    </div>
  </div>
}
