// Putting exhibits on the floor, moving them, swapping them and taking them off.
import calls
import server/backend { Tx }
import server/store
import ../share/exhibit { Name, Placed }
import ../share/floor_rule { can_stand_on }
import ../share/noise_rule { contribution, traded }
import ../share/reach
import ../share/reach_rule { leaves_none_out }
import ../share/square { Square }
import ./access
import ./news
import ./saved_noise { noise_at }
import ./state { Exhibit, State }
import ./warnings { ExhibitIds, is_unwarned, warns_of_all, warns_of_swap }

pub data Move {
  from: Square?,  // Where the builder saw the exhibit, or none if that was in their workshop.
  to: Square,
  warned_of: ExhibitIds = [],  // The ids of the exhibits that they were told it would bother.
}

export mutation move(edit db: State, edit tx: Tx, id: Text, wanted: Move) {
  spec before = old db
  claim succeeds
    == (before.exhibits.row(id) is some(was)
      and was.builder_id == old tx.user_id
      and was.square == wanted.from
      and (was.square == wanted.to
        or (is_free(before, wanted.to)
          and keeps_reach(before, id, wanted.to)
          and warns_of_all(before, id, was.details.noise, wanted.to, wanted.warned_of))))
  claim if succeeds and before.exhibits.row(id) is some(was) and was.square != wanted.to {
    db.has_only_set(before, id, Exhibit { ..was, square: wanted.to, sent_back: none })
  } else {
    identical(db, before)
  }

  // An exhibit that they weren't warned of ends up within its tolerance, or hears no more than it
  // did.
  claim every other: Placed {
    if is_unwarned(before, id, wanted.warned_of, other) {
      noise_at(db, other) <= max(other.details.tolerance, noise_at(before, other))
    }
  } by {
    if succeeds { saved_noise.changes_by_one_row(before, db, id, other) }
  }

  // Visitors can then reach every exhibit, if there's an entrance.
  claim if succeeds and wanted.from != wanted.to { db.leaves_none_out_on(db.floor) } by {
    prove every spot in db.taken_squares() { taken_after(before, id, wanted.to).has(spot) }
  }

  claim never uses store.Table.all

  saved = access.own_exhibit(db, tx.user_id, id)
  check_still_at(saved, wanted.from)
  if saved.square == wanted.to { return }
  check_free(db, wanted.to)
  check_reach(db, id, saved, wanted.to)
  check_warned(db, id, saved, wanted)
  db.exhibits.put(id, Exhibit { ..saved, square: wanted.to, sent_back: none })
  (name, to) = (saved.details.name, wanted.to.name())
  deed = if wanted.from is some(from) {
    "moved {name} from {from.name()} to {to}"
  } else {
    "placed {name} on {to}"
  }

  news.announce(edit db, edit tx, deed)
}

export mutation take_off(edit db: State, edit tx: Tx, id: Text, from: Square) {
  spec before = old db
  claim succeeds
    == (before.exhibits.row(id) is some(was)
      and was.builder_id == old tx.user_id
      and was.square == from)
  claim if succeeds and before.exhibits.row(id) is some(was) {
    db.has_only_set(before, id, Exhibit { ..was, square: none })
  } else {
    identical(db, before)
  }

  saved = access.own_exhibit(db, tx.user_id, id)
  check_still_at(saved, from)
  db.exhibits.put(id, Exhibit { ..saved, square: none })
  news.announce(edit db, edit tx, "took {saved.details.name} off the floor")
}

// An exhibit as its builder saw it. The name is only for saying that it has since been deleted.
pub data Sighting { id: Text, name: Name, square: Square }

// `one` is the exhibit that's selected, and `warned_of` has the ids of those that the builder was
// told the swap would bother. The same squares stay taken, so it can't put anything out of reach.
export mutation swap(
  edit db: State,
  edit tx: Tx,
  one: Sighting,
  other: Sighting,
  warned_of: ExhibitIds = [],
) {
  spec before = old db
  claim succeeds
    == (one.id != other.id
      and as_seen(before, old tx.user_id, one) is some(selected)
      and as_seen(before, old tx.user_id, other) is some(chosen)
      and warns_of_swap(before, selected, chosen, warned_of))

  // Both move and nothing else changes but the news, or else nothing changes at all.
  claim if succeeds {
    identical(db, State { ..before, exhibits: db.exhibits, news: db.news }) and every id: Text {
      db.exhibits.row(id) == match before.exhibits.row(id) {
        some(was) if id == one.id => some(Exhibit { ..was, square: other.square })
        some(was) if id == other.id => some(Exhibit { ..was, square: one.square })
        else => before.exhibits.row(id)
      }
    }
  } else {
    identical(db, before)
  }

  // Each has its square to itself.
  claim if succeeds {
    db.count_on_for_claims(one.square) == 1 and db.count_on_for_claims(other.square) == 1
  }

  // An exhibit that they weren't warned of ends up within its tolerance, or hears neither of the
  // two.
  claim every listener: Placed {
    if succeeds and access.is_as_saved(db, listener) and not warned_of.has(listener.id) {
      noise_at(db, listener) <= listener.details.tolerance or every source: Placed {
        if access.is_as_saved(db, source) and (source.id == one.id or source.id == other.id) {
          contribution(db.floor, source, listener) == 0
        }
      }
    }
  }

  // So if it isn't one of the two, it's within its tolerance or hears no more than it did.
  claim every listener: Placed {
    if is_unwarned(before, one.id, warned_of, listener) and listener.id != other.id {
      noise_at(db, listener) <= max(listener.details.tolerance, noise_at(before, listener))
    }
  }

  claim never uses store.Table.all

  first = own_as_seen(db, tx.user_id, one)
  second = own_as_seen(db, tx.user_id, other)
  if one.id == other.id {
    fail calls.invalid("An exhibit can't be swapped with itself.")
  }

  names = "{first.details.name} and {second.details.name}"
  shown = access.shown_on(db, one.id, first, one.square)
  other_shown = access.shown_on(db, other.id, second, other.square)
  if warnings.first_missed_by_swap(db, shown, other_shown, warned_of) is some(missed) {
    fail calls.invalid(
      "Swapping {names} would now bother {missed.details.name}, so neither has been moved."
    )
  }

  // The invariants have seen to this already, but their proofs start from any rows at all.
  is_sound =
    is_sound_on(db, one.square) and is_sound_on(db, other.square) and db.can_all_be_reached()
  if not is_sound { panic("the saved rows break an invariant") }

  shift(edit db, one.id, first, one.square, other.square)
  spec halfway = db
  shift(edit db, other.id, second, other.square, one.square)

  spec now_one = traded(shown, shown, other_shown)
  spec now_other = traded(other_shown, shown, other_shown)
  prove every listener: Placed {
    noise_at(db, listener) == saved_noise.noise_after_swap(before, shown, other_shown, listener)
  } by {
    saved_noise.replaces_one_part(before, halfway, shown, now_one, listener)
    saved_noise.replaces_one_part(halfway, db, other_shown, now_other, listener)
  }

  // Each exhibit is now where the forecast had it, since trading back gives what was saved before.
  prove every placed: Placed {
    if access.is_as_saved(db, placed) {
      was = traded(placed, now_one, now_other)
      access.is_as_saved(before, was) and identical(traded(was, shown, other_shown), placed)
    }
  }

  news.announce(
    edit db,
    edit tx,
    "swapped {names}, now on {other.square.name()} and {one.square.name()}",
  )
}

// Half of a swap. Between the two halves, one square has both exhibits.
fn shift(edit db: State, id: Str, saved: Exhibit, from: Square, to: Square) {
  proved require db.exhibits.row(id) == saved and saved.square == from
  spec before = old db
  spec moved = Int(from != to)
  claim db.has_only_set(before, id, Exhibit { ..saved, square: to })
  claim if before.count_on_for_claims(from) <= 2 and before.count_on_for_claims(to) <= 2 {
    db.count_on_for_claims(from) == before.count_on_for_claims(from) - moved
      and db.count_on_for_claims(to) == before.count_on_for_claims(to) + moved
  }

  db.exhibits.put(id, Exhibit { ..saved, square: to })
}

// The exhibit, if it's this builder's and is on the square where they saw it.
spec fn as_seen(db: State, user_id: Str, seen: Sighting) -> Placed? {
  saved = try db.exhibits.row(seen.id)
  if saved.builder_id != user_id or saved.square != seen.square { return none }
  Placed {
    id: seen.id,
    builder: db.names.row(user_id) else "",
    details: saved.details,
    square: seen.square,
  }
}

fn own_as_seen(db: State, user_id: Str, seen: Sighting) -> Exhibit {
  saved = access.own_exhibit(db, user_id, seen.id, called: seen.name)
  check_still_at(saved, seen.square)
  saved
}

fn is_sound_on(db: State, spot: Square) -> Bool {
  db.floor.is_open(spot) and db.count_on(spot) == 1
}

fn check_still_at(saved: Exhibit, seen: Square?) {
  if saved.square == seen { return }
  place = if saved.square is some(spot) { "to {spot.name()}" } else { "off the floor" }
  fail calls.invalid("{saved.details.name} has been moved {place} since you saw it.")
}

spec fn is_free(db: State, spot: Square) -> Bool {
  can_stand_on(db.floor, spot) and not db.is_taken(spot)
}

fn check_free(db: State, spot: Square) {
  claim succeeds == is_free(db, spot)

  match db.floor.tile(spot) {
    none => fail calls.invalid("{spot.name()} is outside the gallery.")
    some(:open) => {}
    some(:entrance) =>
      fail calls.invalid("{spot.name()} is an entrance, so nothing can stand there.")
    some(tile) => fail calls.invalid("{spot.name()} is a {tile.name}, so nothing can stand there.")
  }

  if db.count_on(spot) > 0 {
    fail calls.invalid("Another exhibit has taken {spot.name()}.")
  }
}

// The square that the exhibit leaves counts as empty.
spec fn keeps_reach(db: State, id: Str, to: Square) -> Bool {
  leaves_none_out(db.floor, taken_after(db, id, to))
}

spec fn taken_after(db: State, id: Str, to: Square) -> [Square] {
  claim every spot: Square {
    result.has(spot)
      == (spot == to or any other: Text { other != id and db.exhibits.row(other)?.square == spot })
  }

  db.exhibits.entries().filter(row => row.0 != id).filter_map(row => row.1.square) + [to]
}

fn check_reach(db: State, id: Str, saved: Exhibit, to: Square) {
  claim succeeds == keeps_reach(db, id, to)

  moved = access.shown_on(db, id, saved, to)
  standing = access.on_floor(db).filter(placed => placed.id != id) + [moved]

  // This step only steadies the proof of the next, which otherwise can fail when State changes.
  prove every other: Text {
    if other != id and db.exhibits.row(other)?.square is some(spot) {
      any placed in standing { placed.id == other and placed.square == spot }
    }
  }

  // The two lists have the same squares, though not in the same order.
  spec taken = standing.map(placed => placed.square)
  prove every spot: Square { taken.has(spot) == taken_after(db, id, to).has(spot) }
  proof reach_rule.fewer_leave_none_out(db.floor, taken, taken_after(db, id, to))
  proof reach_rule.fewer_leave_none_out(db.floor, taken_after(db, id, to), taken)
  if reach.stranded(db.floor, standing).first() is some(oldest) {
    fail calls.invalid(
      "A move to {to.name()} would leave {oldest.details.name} out of reach, so it hasn't been made."
    )
  }
}

fn check_warned(db: State, id: Str, saved: Exhibit, wanted: Move) {
  claim succeeds == warns_of_all(db, id, saved.details.noise, wanted.to, wanted.warned_of)

  missed =
    warnings.first_missed(db, id, saved.details.noise, wanted.to, wanted.warned_of) else return
  fail calls.invalid(
    "On {wanted.to.name()}, {saved.details.name} would now bother {missed.details.name}, so it hasn't been moved."
  )
}
