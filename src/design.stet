// What a designer does to the floor. An export that takes `Staff` refuses a builder.
import calls { Edit }
import server/backend { Staff }
import ../share/floor { Depth, Floor, Stroke, Width }
import ./state { State }

// A stroke is saved whole or not at all.
export mutation paint(_: Staff, edit db: State, stroke: Stroke) {
  for dab in stroke {
    tile = db.floor.tile(dab.square)
      else fail calls.invalid("{dab.square.name()} is outside the gallery.")
    if tile != dab.was and tile != dab.now {
      fail calls.invalid("{dab.square.name()} has been changed since you saw it.")
    }
  }

  replace_floor(edit db, db.floor.painted(stroke))
}

pub data Dimensions { width: Width, depth: Depth }

export mutation resize(_: Staff, edit db: State, change: Edit<Dimensions>) -> Dimensions {
  size = change.over(Dimensions { width: db.floor.width, depth: db.floor.depth })
  replace_floor(edit db, Floor { ..db.floor, width: size.width, depth: size.depth })
  size
}

fn replace_floor(edit db: State, ground: Floor) {
  if db.exhibits.all().values().first_where(saved => not saved.fits_on(ground)) is some(blocker) {
    fail calls.invalid("{blocker.details.name} is in the way, so the floor hasn't been changed.")
  }

  db.floor = ground
}
