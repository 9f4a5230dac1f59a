// What a designer does to the floor. An export that takes `Staff` refuses a builder.
import calls { Edit, Seen }
import server/backend { Staff, Tx }
import server/store
import ../share/exhibit { Placed, Reason }
import ../share/floor { Dab, Depth, Floor, Stroke, Width }
import ../share/floor_rule { is_inside, is_painted, lists_the_changes, marking, marking_after }
import ../share/reach
import ./access
import ./edits { asked_for }
import ./news
import ./state { Exhibit, State }

// A stroke is saved whole or not at all. This returns what it changed, for Undo, which may be less
// than it asked for.
export mutation paint(_: Staff, edit db: State, edit tx: Tx, stroke: Stroke) -> List<Dab> {
  spec before = old db
  claim succeeds
    == (stroke.all(dab => is_current(before.floor, dab))
      and covers_nobody(before, stroke)
      and before.leaves_none_out_on(before.floor.painted(stroke)))
  claim if succeeds {
    is_painted(before.floor, stroke, db.floor) and db.has_only_a_new_floor(before)
  } else {
    identical(db, before)
  }

  claim if succeeds { lists_the_changes(before.floor, db.floor, result) }
  claim if succeeds and result.is_empty() { identical(db.news, before.news) }
  claim never uses store.Table.all

  for dab in stroke {
    tile = db.floor.tile(dab.square)
      else fail calls.invalid("{dab.square.name()} is outside the gallery.")
    if tile != dab.was and tile != dab.now {
      fail calls.invalid("{dab.square.name()} has been changed since you saw it.")
    }
  }

  ground = db.floor.painted(stroke)
  changes = db.floor.changes_to(ground)
  replace_floor(edit db, ground)
  if not changes.is_empty() { news.announce_stroke(edit db, edit tx, changes) }
  changes
}

// Whether a dab's square is as the designer saw it, or is already what they want it to be.
spec fn is_current(ground: Floor, dab: Dab) -> Bool {
  tile = marking(ground, dab.square)
  is_inside(ground, dab.square) and (tile == dab.was or tile == dab.now)
}

spec fn covers_nobody(db: State, stroke: [Dab]) -> Bool {
  every id: Text {
    if db.exhibits.row(id)?.square is some(spot) {
      is_inside(db.floor, spot) and marking_after(db.floor, stroke, spot) is :open
    }
  }
}

pub data Dimensions { width: Width, depth: Depth }

fn Dimensions.new(ground: Floor) -> Dimensions {
  Dimensions { width: ground.width, depth: ground.depth }
}

export query dimensions(_: Staff, db: State) -> Dimensions { Dimensions(db.floor) }

export mutation resize(
  _: Staff,
  edit db: State,
  edit tx: Tx,
  change: Edit<Dimensions>,
) -> Dimensions {
  spec before = old db
  spec current = Dimensions { width: before.floor.width, depth: before.floor.depth }
  claim succeeds
    == (asked_for(change, current) is some(asked)
      and (asked == current
        or suits(before, Floor { ..before.floor, width: asked.width, depth: asked.depth })))
  claim if succeeds {
    asked_for(change, current) == result
      and db.floor == Floor { ..before.floor, width: result.width, depth: result.depth }
      and db.has_only_a_new_floor(before)
  } else {
    identical(db, before)
  }

  claim never uses store.Table.all

  size = change.over(Dimensions(db.floor))
  if size == Dimensions(db.floor) { return size }
  replace_floor(edit db, Floor { ..db.floor, width: size.width, depth: size.depth })
  news.announce(edit db, edit tx, "made the gallery {size.width} by {size.depth}")
  size
}

spec fn suits(db: State, ground: Floor) -> Bool {
  db.all_fit_on(ground) and db.leaves_none_out_on(ground)
}

fn replace_floor(edit db: State, ground: Floor) {
  claim succeeds == suits(old db, ground)
  claim identical(db, if succeeds { State { ..old db, floor: ground } } else { old db })

  if db.blocker_of(ground) is some(blocker) {
    fail calls.invalid("{blocker.details.name} is in the way, so the floor hasn't been changed.")
  }

  if reach.exhibits_out_of_reach(ground, access.on_floor(db)).first() is some(oldest) {
    fail calls.invalid(
      "That would leave {oldest.details.name} out of reach, so the floor hasn't been changed."
    )
  }

  db.floor = ground
}

// Returns an exhibit to its builder's workshop, where they see the reason until they place it
// again.
export mutation send_back(
  designer: Staff,
  edit db: State,
  edit tx: Tx,
  seen: Seen<Placed>,
  reason: Reason,
) {
  spec before = old db
  claim succeeds == access.is_as_saved(before, seen.value)
  claim if succeeds and before.exhibits.row(seen.value.id) is some(was) {
    db.has_only_set(before, seen.value.id, Exhibit { ..was, square: none, sent_back: reason })
  } else {
    identical(db, before)
  }

  id = seen.value.id
  (saved, shown) = access.exhibit_to_send_back(db, designer, id)
  seen.check_unchanged(shown)
  db.exhibits.put(id, Exhibit { ..saved, square: none, sent_back: reason })
  news.announce(edit db, edit tx, "sent {saved.details.name} back to its builder")
}
