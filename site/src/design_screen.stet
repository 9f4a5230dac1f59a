// Where a designer paints the floor, and sees at once what that does to the noise.
import editing { Draft }
import icons { Icon }
import widgets/shortcuts { Command }
import widgets/toasts
import ../../share/floor { Dab, Floor, Tile }
import ../../share/reach { Reach }
import ../../share/soundscape { Soundscape }
import ../../share/square { Square }
import ../../src/design { Dimensions }
import ../../src/gallery
import ./dragging { Span, dragging }
import ./escape { EscapeCancels }
import ./floor_plan { FloorPlan }
import ./layout { Field, Shell }
import ./legend { Legend, Swatch }
import ./marks { Marks }
import ./overview { Conflicts, Verdict }
import ./strokes

type Action = choose(Tile) | undo

const commands: List<Command<Action>> = [
  Command { id: :choose(:partition), label: "Partition", keys: "p" },
  Command { id: :choose(:walkway), label: "Walkway", keys: "w" },
  Command { id: :choose(:entrance), label: "Entrance", keys: "n" },
  Command { id: :choose(:open), label: "Erase", keys: "e" },
  Command { id: :undo, label: "Undo", keys: "mod+z" },
]

view DesignScreen() at "/design" in Shell {
  live size = await Server.design.dimensions()
  live plan = await Server.gallery.plan()
  var brush = Tile.partition
  var dragged: Span? = none
  var done: List<List<Dab>> = []
  var listener = shortcuts.Listener()
  live drag = dragging(on.drag: @dragged = value, on.drop: drop(value))

  // Strokes show while they're being saved, and go again if they're refused.
  live ground: Floor =
    @plan.floor.painted(Server.design.paint.pending.flat_map(call => call.args.stroke))
  live sketch = @dragged.map(span => stroke_for(span)) else []
  live scape = Soundscape(@ground.painted(@sketch), @plan.exhibits)
  live reach = Reach.among(@scape.ground, @plan.exhibits)
  live marks = Marks(@plan.exhibits)

  fn stroke_for(span: Span) -> List<Dab> {
    strokes.filling(span, @brush, @ground, @plan.exhibits.map(placed => placed.square))
  }

  action paint(span: Span) {
    overlap if running

    stroke = stroke_for(span)
    if stroke.is_empty() { return }
    changes = await Server.design.paint(stroke)
    if not changes.is_empty() { @done.push(changes) }
  }

  // While a stroke is being saved, the last one that's done isn't the one that they mean.
  live can_undo = not @done.is_empty() and not paint.running

  action undo() {
    overlap if running

    if not @can_undo { return }
    stroke = @done.pop() else return
    position = @done.size
    _ = await Server.design.paint(strokes.undoing(stroke)) catch error {
      // One that the floor refuses is dropped, or it would hold up the earlier ones.
      if error.kind is not :invalid { @done.insert(min(position, @done.size), stroke) }
      fail error
    }
  }

  fn drop(span: Span?) {
    @dragged = none
    if span is some(drawn) { paint(drawn) }
  }

  fn pick(spot: Square) {
    occupant = @scape.reading_on(spot) else return paint(Span { from: spot, to: spot })
    toasts.show("{occupant.exhibit.full_name()} is on {spot.name()}.")
  }

  <div
    class="stack"
    on.keydown={match @listener.press(event, commands) {
      some(:choose(tile)) => @brush = tile
      some(:undo) => undo()
      none => {}
    }}
  >
    <title>"Design the gallery"</title>
    <header class="toolbar">
      <hgroup class="design-title">
        <h1>"Design the gallery"</h1><Verdict scape={@scape} reach={@reach}/>
      </hgroup>
      <Brushes brush={edit @brush}/>
      <button disabled={not @can_undo} aria-label="Undo" on.click={undo()}>
        <Icon name={icons.undo_2}/><span class="wide-only">"Undo"</span>
      </button>
    </header>
    <EscapeCancels can_cancel={() => @drag.is_on} on.cancel={@drag.cancel()}/>
    <div class="workspace">
      <div class="stack">
        <FloorPlan scape={@scape} reach={@reach} marks={@marks} drag={@drag} on.pick={pick(value)}/>
        <Legend reach={@reach}/>
      </div>
      <aside class="stack">
        <section class="card panel">
          <h2>"Painting the floor"</h2>
          <p class="muted">
            "Pick a square to paint it, or drag a mouse over several. Noise crosses a walkway or an entrance, but has to go around a partition. No exhibit can stand on any of them."
          </p>
          <p class="muted">
            "Visitors start on any entrance. While there's one, they must be able to reach every exhibit."
          </p>
        </section>
        <Conflicts scape={@scape}/>
        <SizeForm size={@size}/>
      </aside>
    </div>
  </div>
}

view Brushes(edit brush: Tile) {
  <div class="segmented" role="group" aria-label="Brush">
    for command in commands key command.label {
      :choose(tile) = command.id else continue
      <button
        aria-pressed={@brush == tile}
        data-tip="Press {command.keys.upper_ascii()}"
        on.click={@brush = tile}
      >
        <Swatch tile={tile}/>
        {command.label}
      </button>
    }
  </div>
}

view SizeForm(size: Dimensions) {
  var draft = Draft.of(size)

  <form class="card panel" edits={edit @draft} key={1} on.submit={await Server.design.resize(form)}>
    <h2>"Size"</h2>
    <div class="pair">
      <Field label="Squares across" type="number" value={edit @draft.width} required/>
      <Field label="Squares down" type="number" value={edit @draft.depth} required/>
    </div>
    <button>"Resize"</button>
  </form>
}
