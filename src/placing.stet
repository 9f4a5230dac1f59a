// Putting exhibits on the floor, moving them, swapping them and taking them off.
import calls
import server/backend { Tx }
import server/store
import ../share/exhibit { Name, Placed }
import ../share/floor_rule { can_stand_on }
import ../share/noise_rule { contribution }
import ../share/reach
import ../share/reach_rule { leaves_none_out }
import ../share/square { Square }
import ./access
import ./news
import ./saved_noise { noise_at }
import ./state { Exhibit, State }
import ./warnings { ExhibitIds, is_unwarned, warns_of_all, warns_of_swap }

// ## Moving

pub data Move {
  from: Square?,  // Where the builder saw the exhibit, or none if that was in their workshop.
  to: Square,
  warned_of: ExhibitIds = [],  // The ids of the exhibits that they were told it would bother.
}

export mutation move(edit db: State, edit tx: Tx, id: Text, wanted: Move) {
  spec before = old db
  claim succeeds
    == (before.exhibits.row(id) is some(was)
      and was.builder_id == old tx.user_id
      and was.square == wanted.from
      and (was.square == wanted.to
        or (is_free(before, wanted.to)
          and keeps_reach(before, id, wanted.to)
          and warns_of_all(before, id, was.details.noise, wanted.to, wanted.warned_of))))
  claim if succeeds and before.exhibits.row(id) is some(was) and was.square != wanted.to {
    db.has_only_set(before, id, Exhibit { ..was, square: wanted.to, sent_back: none })
  } else {
    identical(db, before)
  }

  // An exhibit that they weren't warned of ends up within its tolerance, or hears no more than it
  // did.
  claim every other: Placed {
    if is_unwarned(before, id, wanted.warned_of, other) {
      noise_at(db, other) <= max(other.details.tolerance, noise_at(before, other))
    }
  } by {
    if succeeds { saved_noise.changes_by_one_row(before, db, id, other) }
  }

  // Visitors can then reach every exhibit, if there's an entrance.
  claim if succeeds and wanted.from != wanted.to { db.leaves_none_out_on(db.floor) } by {
    prove every spot in db.taken_squares() { taken_after(before, id, wanted.to).has(spot) }
  }

  claim never uses store.Table.all

  saved = access.own_exhibit(db, tx.user_id, id)
  check_still_at(saved, wanted.from)
  if saved.square == wanted.to { return }
  check_free(db, wanted.to)
  check_reach(db, id, saved, wanted.to)
  check_warned(db, id, saved, wanted)
  db.exhibits.put(id, Exhibit { ..saved, square: wanted.to, sent_back: none })
  (name, to) = (saved.details.name, wanted.to.name())
  deed = if wanted.from is some(from) {
    "moved {name} from {from.name()} to {to}"
  } else {
    "placed {name} on {to}"
  }

  news.announce(edit db, edit tx, deed)
}

export mutation take_off(edit db: State, edit tx: Tx, id: Text, from: Square) {
  spec before = old db
  claim succeeds
    == (before.exhibits.row(id) is some(was)
      and was.builder_id == old tx.user_id
      and was.square == from)
  claim if succeeds and before.exhibits.row(id) is some(was) {
    db.has_only_set(before, id, Exhibit { ..was, square: none })
  } else {
    identical(db, before)
  }

  saved = access.own_exhibit(db, tx.user_id, id)
  check_still_at(saved, from)
  db.exhibits.put(id, Exhibit { ..saved, square: none })
  news.announce(edit db, edit tx, "took {saved.details.name} off the floor")
}

// ## Swapping

// An exhibit as its builder saw it. The name is only for saying that it has since been deleted.
pub data Sighting { id: Text, name: Name, square: Square }

// `one` is the exhibit that's selected, and `warned_of` has the ids of those that the builder was
// told the swap would bother.
export mutation swap(
  edit db: State,
  edit tx: Tx,
  one: Sighting,
  other: Sighting,
  warned_of: ExhibitIds = [],
) {
  spec before = old db
  claim succeeds == may_swap(before, old tx.user_id, one, other, warned_of)
  claim if succeeds { has_only_swapped(db, before, one, other) } else { identical(db, before) }
  claim if succeeds { bothers_only(db, one.id, other.id, warned_of) }

  // Any other exhibit that they weren't warned of is within its tolerance, or hears no more than it
  // did.
  claim every listener: Placed {
    if is_unwarned(before, one.id, warned_of, listener) and listener.id != other.id {
      noise_at(db, listener) <= max(listener.details.tolerance, noise_at(before, listener))
    }
  }

  // These two repeat the invariants in state.stet, and are here only to steady their proofs.
  // Each exhibit has its square to itself, and all are in reach, since the same squares stay taken.
  claim if succeeds { db.is_unshared(one.square) and db.is_unshared(other.square) }
  claim if succeeds { db.leaves_none_out_on(db.floor) } by {
    prove every spot in db.taken_squares() { before.is_taken(spot) }
  }

  claim never uses store.Table.all

  first = own_as_seen(db, tx.user_id, one)
  second = own_as_seen(db, tx.user_id, other)
  selected = access.shown_on(db, one.id, first, one.square)
  chosen = access.shown_on(db, other.id, second, other.square)
  check_swap(db, selected, chosen, warned_of)
  recheck_invariants(db, one.square, other.square)

  db.exhibits.put(one.id, Exhibit { ..first, square: other.square })
  spec halfway = db
  db.exhibits.put(other.id, Exhibit { ..second, square: one.square })
  proof saved_noise.a_swap_goes_as_forecast(before, halfway, db, selected, chosen)

  names = "{first.details.name} and {second.details.name}"
  places = "{other.square.name()} and {one.square.name()}"
  news.announce(edit db, edit tx, "swapped {names}, now on {places}")
}

spec fn may_swap(
  db: State,
  user_id: Str,
  one: Sighting,
  other: Sighting,
  warned_of: [Text],
) -> Bool {
  one.id != other.id
    and as_seen(db, user_id, one) is some(selected)
    and as_seen(db, user_id, other) is some(chosen)
    and warns_of_swap(db, selected, chosen, warned_of)
}

// Whether each is on the other's square, and nothing else has changed but the news.
spec fn has_only_swapped(db: State, before: State, one: Sighting, other: Sighting) -> Bool {
  identical(db, State { ..before, exhibits: db.exhibits, news: db.news }) and every id: Text {
    db.exhibits.row(id) == match before.exhibits.row(id) {
      some(was) if id == one.id => some(Exhibit { ..was, square: other.square })
      some(was) if id == other.id => some(Exhibit { ..was, square: one.square })
      else => before.exhibits.row(id)
    }
  }
}

// Whether each exhibit that isn't listed is within its tolerance, or hears neither of the two.
spec fn bothers_only(db: State, one_id: Str, other_id: Str, warned_of: [Text]) -> Bool {
  every listener: Placed {
    if access.is_as_saved(db, listener) and not warned_of.has(listener.id) {
      noise_at(db, listener) <= listener.details.tolerance or every source: Placed {
        if access.is_as_saved(db, source) and (source.id == one_id or source.id == other_id) {
          contribution(db.floor, source, listener) == 0
        }
      }
    }
  }
}

// The exhibit, if it's this builder's and is on the square where they saw it.
spec fn as_seen(db: State, user_id: Str, seen: Sighting) -> Placed? {
  saved = try db.exhibits.row(seen.id)
  if saved.builder_id != user_id or saved.square != seen.square { return none }
  Placed {
    id: seen.id,
    builder: db.names.row(user_id) else "",
    details: saved.details,
    square: seen.square,
  }
}

fn own_as_seen(db: State, user_id: Str, seen: Sighting) -> Exhibit {
  saved = access.own_exhibit(db, user_id, seen.id, called: seen.name)
  check_still_at(saved, seen.square)
  saved
}

fn check_swap(db: State, one: Placed, other: Placed, warned_of: [Text]) {
  proved require access.is_as_saved(db, one) and access.is_as_saved(db, other)
  claim succeeds == (one.id != other.id and warns_of_swap(db, one, other, warned_of))

  if one.id == other.id {
    fail calls.invalid("An exhibit can't be swapped with itself.")
  }

  missed = warnings.first_missed_by_swap(db, one, other, warned_of) else return
  fail calls.invalid(
    "Swapping {one.details.name} and {other.details.name} would now bother {missed.details.name}, so neither has been moved."
  )
}

// Saved rows always pass this. But the proof that a swap keeps the invariants starts from any rows
// at all, so it needs to be told that these two squares were sound.
fn recheck_invariants(db: State, one: Square, other: Square) {
  claim db.is_unshared(one) and db.is_unshared(other)
  claim can_stand_on(db.floor, one) and can_stand_on(db.floor, other)
  claim db.leaves_none_out_on(db.floor)

  is_sound = is_sound_on(db, one) and is_sound_on(db, other) and db.can_all_be_reached()
  if not is_sound { panic("the saved rows break an invariant") }
}

fn is_sound_on(db: State, spot: Square) -> Bool {
  db.floor.is_open(spot) and db.count_on(spot) == 1
}

// ## Checks

fn check_still_at(saved: Exhibit, seen: Square?) {
  if saved.square == seen { return }
  place = if saved.square is some(spot) { "to {spot.name()}" } else { "off the floor" }
  fail calls.invalid("{saved.details.name} has been moved {place} since you saw it.")
}

spec fn is_free(db: State, spot: Square) -> Bool {
  can_stand_on(db.floor, spot) and not db.is_taken(spot)
}

fn check_free(db: State, spot: Square) {
  claim succeeds == is_free(db, spot)

  match db.floor.tile(spot) {
    none => fail calls.invalid("{spot.name()} is outside the gallery.")
    some(:open) => {}
    some(:entrance) =>
      fail calls.invalid("{spot.name()} is an entrance, so nothing can stand there.")
    some(tile) => fail calls.invalid("{spot.name()} is a {tile.name}, so nothing can stand there.")
  }

  if db.count_on(spot) > 0 {
    fail calls.invalid("Another exhibit has taken {spot.name()}.")
  }
}

// The square that the exhibit leaves counts as empty.
spec fn keeps_reach(db: State, id: Str, to: Square) -> Bool {
  leaves_none_out(db.floor, taken_after(db, id, to))
}

spec fn taken_after(db: State, id: Str, to: Square) -> [Square] {
  claim every spot: Square {
    result.has(spot)
      == (spot == to or any other: Text { other != id and db.exhibits.row(other)?.square == spot })
  }

  db.exhibits.entries().filter(row => row.0 != id).filter_map(row => row.1.square) + [to]
}

fn check_reach(db: State, id: Str, saved: Exhibit, to: Square) {
  claim succeeds == keeps_reach(db, id, to)

  moved = access.shown_on(db, id, saved, to)
  standing = access.on_floor(db).filter(placed => placed.id != id) + [moved]

  // This step only steadies the proof of the next, which otherwise can fail when State changes.
  prove every other: Text {
    if other != id and db.exhibits.row(other)?.square is some(spot) {
      any placed in standing { placed.id == other and placed.square == spot }
    }
  }

  // The two lists have the same squares, though not in the same order.
  spec taken = standing.map(placed => placed.square)
  prove every spot: Square { taken.has(spot) == taken_after(db, id, to).has(spot) }
  proof reach_rule.fewer_leave_none_out(db.floor, taken, taken_after(db, id, to))
  proof reach_rule.fewer_leave_none_out(db.floor, taken_after(db, id, to), taken)
  if reach.exhibits_out_of_reach(db.floor, standing).first() is some(oldest) {
    fail calls.invalid(
      "A move to {to.name()} would leave {oldest.details.name} out of reach, so it hasn't been made."
    )
  }
}

fn check_warned(db: State, id: Str, saved: Exhibit, wanted: Move) {
  claim succeeds == warns_of_all(db, id, saved.details.noise, wanted.to, wanted.warned_of)

  missed =
    warnings.first_missed(db, id, saved.details.noise, wanted.to, wanted.warned_of) else return
  fail calls.invalid(
    "On {wanted.to.name()}, {saved.details.name} would now bother {missed.details.name}, so it hasn't been moved."
  )
}
