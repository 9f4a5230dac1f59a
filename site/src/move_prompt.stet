// Helps a builder to choose a square, and says what the move would do before it's made.
import widgets/toasts
import ../../share/exhibit { Placed }
import ../../src/exhibits { OwnExhibit }
import ../../src/placing { Move }
import ./trial { Offers, trial }

pub view MovePrompt(own: OwnExhibit, trying: trial) {
  <div class="move" class.deciding={trying.target is not none} role="status">
    if trying.moved is some(placed) {
      <Decision own={own} placed={placed} trying={trying}/>
    } else if trying.target is some(spot) {
      <p class="danger">"{spot.name()} isn't free. Pick another square."</p>
    } else {
      <Prospects
        offers={trying.offers}
        is_placed={own.square is not none}
        has_entrance={trying.reach.has_entrance}
      />
    }
  </div>
}

view Prospects(offers: Offers, is_placed: Bool, has_entrance: Bool) {
  live good = offers.count((_, offer) => offer.fit == :good)
  live aim = if has_entrance {
    "bother nobody and keep every exhibit in reach"
  } else {
    "bother nobody"
  }

  if offers.size == 0 {
    <p><strong>"There's no free square where it would {@aim}."</strong></p>
    <p class="muted">
      "Turn it down, ask the designer for a partition, or pick a square to see who would mind."
    </p>
  } else {
    <p>
      <strong>"It would {@aim} on {offers.size.with_noun("free square", "free squares")}."</strong>
      if @good < offers.size { " It would be drowned out itself on {offers.size - @good}." }
    </p>
    <p class="muted">
      "Pick any square to try it there."
      if is_placed { <span class="wide-only">" You can also drag it."</span> }
    </p>
  }
}

view Decision(own: OwnExhibit, placed: Placed, trying: trial) {
  live where_to = placed.square.name()
  live verb = if own.square is none { "Place on" } else { "Move to" }

  fn save() {
    wanted = Move {
      from: own.square,
      to: placed.square,
      warned_of: trying.bothered.map(it => it.id),
    }

    news = "{own.details.name} is now on {@where_to}."
    await Server.placing.move(placed.id, wanted)
    trying.finish(placed.id)
    toasts.show(news, kind: :success)
  }

  if not trying.out_of_reach.is_empty() {
    <p class="danger">
      <strong>
        "If it stood on {@where_to}, {names_of(trying.out_of_reach)} would be out of reach."
      </strong>
    </p>
  } else if trying.bothered.is_empty() {
    <p class="success"><strong>"On {@where_to} it would bother nobody."</strong></p>
  } else {
    <p class="danger">
      <strong>"On {@where_to} it would bother {names_of(trying.bothered)}."</strong>
    </p>
  }
  <div class="row">
    if trying.out_of_reach.is_empty() {
      if trying.bothered.is_empty() {
        <button class="primary" on.click={await save()}>"{@verb} {@where_to}"</button>
      } else {
        <button class="danger" on.click={await save()}>"{@verb} {@where_to} anyway"</button>
      }
    }
    <button disabled={trying.is_saving(own.id)} on.click={trying.cancel()}>"Cancel"</button>
  </div>
}

// Names three, and counts the rest.
pub fn names_of(exhibits: [Placed]) -> Text {
  named = min(exhibits.size, 3)
  names = exhibits[..named].map(it => it.full_name()).join(", ")
  if named == exhibits.size { names } else { "{names} and {exhibits.size - named} more" }
}
