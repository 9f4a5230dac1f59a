// What a designer does to the floor. An export that takes `Staff` refuses a builder.
import calls { Edit, Seen }
import server/backend { Staff, Tx }
import ../share/exhibit { Placed, Reason }
import ../share/floor { Depth, Floor, Stroke, Width }
import ./access
import ./news
import ./state { Exhibit, State }

// A stroke is saved whole or not at all.
export mutation paint(_: Staff, edit db: State, edit tx: Tx, stroke: Stroke) {
  for dab in stroke {
    tile = db.floor.tile(dab.square)
      else fail calls.invalid("{dab.square.name()} is outside the gallery.")
    if tile != dab.was and tile != dab.now {
      fail calls.invalid("{dab.square.name()} has been changed since you saw it.")
    }
  }

  replace_floor(edit db, db.floor.painted(stroke))
  news.announce(edit db, edit tx, "changed the walkways or partitions")
}

pub data Dimensions { width: Width, depth: Depth }

fn Dimensions.new(ground: Floor) -> Dimensions {
  Dimensions { width: ground.width, depth: ground.depth }
}

export query dimensions(_: Staff, db: State) -> Dimensions { Dimensions(db.floor) }

export mutation resize(
  _: Staff,
  edit db: State,
  edit tx: Tx,
  change: Edit<Dimensions>,
) -> Dimensions {
  size = change.over(Dimensions(db.floor))
  if size == Dimensions(db.floor) { return size }
  replace_floor(edit db, Floor { ..db.floor, width: size.width, depth: size.depth })
  news.announce(edit db, edit tx, "made the gallery {size.width} by {size.depth}")
  size
}

fn replace_floor(edit db: State, ground: Floor) {
  if db.exhibits.all().values().first_where(saved => not saved.fits_on(ground)) is some(blocker) {
    fail calls.invalid("{blocker.details.name} is in the way, so the floor hasn't been changed.")
  }

  db.floor = ground
}

// Returns an exhibit to its builder's workshop, where they see the reason until they place it
// again.
export mutation send_back(
  designer: Staff,
  edit db: State,
  edit tx: Tx,
  seen: Seen<Placed>,
  reason: Reason,
) {
  id = seen.value.id
  saved = access.exhibit_to_send_back(db, designer, id)
  seen.check_unchanged(access.shown(db, id, saved) else panic("it's on the floor"))
  db.exhibits.put(id, Exhibit { ..saved, square: none, sent_back: reason })
  news.announce(edit db, edit tx, "sent {saved.details.name} back to its builder")
}
