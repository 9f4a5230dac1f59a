// Helps a builder to choose a square, and says what the move would do before it's made.
import widgets/toasts
import ../../share/exhibit { Placed, names_of }
import ../../src/exhibits { OwnExhibit }
import ../../src/placing { Move }
import ./previewing { Offers, previewing }

pub view MovePrompt(own: OwnExhibit, preview: previewing) {
  <div class="move" class.deciding={preview.picked_square is not none} role="status">
    if preview.moved is some(placed) {
      <Decision own={own} placed={placed} preview={preview}/>
    } else if preview.picked_square is some(spot) {
      <p class="danger">"{spot.name()} isn't free. Pick another square."</p>
    } else {
      <Prospects
        offers={preview.offers}
        is_placed={own.square is not none}
        has_entrance={preview.reach.has_entrance}
      />
    }
  </div>
}

view Prospects(offers: Offers, is_placed: Bool, has_entrance: Bool) {
  live good = offers.count((_, offer) => offer.fit == :good)
  live aim = if has_entrance {
    "bother nobody and keep every exhibit in reach"
  } else {
    "bother nobody"
  }

  if offers.size == 0 {
    <p><strong>"There's no free square where it would {@aim}."</strong></p>
    <p class="muted">
      "Turn it down, ask the designer for a partition, or pick a square to see who would mind."
    </p>
  } else {
    <p>
      <strong>"It would {@aim} on {offers.size.with_noun("free square", "free squares")}."</strong>
      if @good < offers.size { " It would be drowned out itself on {offers.size - @good}." }
    </p>
    <p class="muted">
      "Pick any square to try it there."
      if is_placed { <span class="wide-only">" You can also drag it."</span> }
    </p>
  }
}

view Decision(own: OwnExhibit, placed: Placed, preview: previewing) {
  live where_to = placed.square.name()
  live verb = if own.square is none { "Place on" } else { "Move to" }

  fn save() {
    wanted = Move {
      from: own.square,
      to: placed.square,
      warned_of: preview.bothered.map(it => it.id),
    }

    news = "{own.details.name} is now on {@where_to}."
    await Server.placing.move(placed.id, wanted)
    preview.finish(placed.id)
    toasts.show(news, kind: :success)
  }

  if not preview.out_of_reach.is_empty() {
    <p class="danger">
      <strong>
        "If it stood on {@where_to}, {names_of(preview.out_of_reach)} would be out of reach."
      </strong>
    </p>
  } else if preview.bothered.is_empty() {
    <p class="success"><strong>"On {@where_to} it would bother nobody."</strong></p>
  } else {
    <p class="danger">
      <strong>"On {@where_to} it would bother {names_of(preview.bothered)}."</strong>
    </p>
  }
  <div class="row">
    if preview.out_of_reach.is_empty() {
      if preview.bothered.is_empty() {
        <button class="primary" on.click={await save()}>"{@verb} {@where_to}"</button>
      } else {
        <button class="danger" on.click={await save()}>"{@verb} {@where_to} anyway"</button>
      }
    }
    <button disabled={preview.is_saving(own.id)} on.click={preview.cancel()}>"Cancel"</button>
  </div>
}
