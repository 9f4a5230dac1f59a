// Follows a drag from square to square. A finger scrolls the plan instead, so it only taps.
import ../../share/square { Square }
import ./steadying { steadying }

pub data Span { from: Square, to: Square }

// `on.grab` comes when the pointer first leaves the square that was pressed. `on.drop` is given
// none if the drag is canceled, or ends where it began, which the browser reports as a click.
pub helper dragging(on.grab: Square, on.drag: Span, on.drop: Span?) {
  var span: Span? = none
  var has_moved = false
  var is_canceled = false

  pub live is_on = @span is not none
  pub live steady = steadying(@is_on)

  pub fn press(spot: Square, event: PointerEvent) {
    @is_canceled = false
    if event.button == 0 and not event.touch { follow(spot) }
  }

  // A canceled drag still ends in a click, if it's let go where it began. A key's click has no
  // count.
  pub fn is_pick(click: PointerEvent) -> Bool { click.click_count == 0 or not @is_canceled }

  // The window hears the release, so a drag can overshoot the edge of the floor.
  action follow(spot: Square) {
    restart if running

    @span = Span { from: spot, to: spot }
    @has_moved = false
    @steady.hold()
    on_exit(() => @steady.let_go())
    await Window.wait_for(["pointerup"])
    if @span is some(span) and @has_moved {
      on.drop(if span.from != span.to { span } else { none })
    }

    @span = none
  }

  pub fn enter(spot: Square) {
    start = @span?.from else return
    if not @has_moved { on.grab(start) }
    @has_moved = true
    @span = Span { from: start, to: spot }
    on.drag(Span { from: start, to: spot })
  }

  pub fn cancel() {
    if @span is none { return }
    on.drop(none)
    @is_canceled = true
    @span = none
    follow.stop()
  }
}
