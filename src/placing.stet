// Putting exhibits on the floor, moving them and taking them off.
import calls
import server/backend { Tx }
import ../share/square { Square }
import ./access
import ./state { Exhibit, State }

// `from` is where the builder saw the exhibit, or none if that was in their workshop.
pub data Move { from: Square?, to: Square }

export mutation move(edit db: State, edit tx: Tx, id: Text, wanted: Move) {
  saved = access.own_exhibit(db, tx.user_id, id)
  check_still_at(saved, wanted.from)
  if saved.square == wanted.to { return }
  check_free(db, wanted.to)
  db.exhibits.put(id, Exhibit { ..saved, square: wanted.to })
}

export mutation take_off(edit db: State, edit tx: Tx, id: Text, from: Square) {
  saved = access.own_exhibit(db, tx.user_id, id)
  check_still_at(saved, from)
  db.exhibits.put(id, Exhibit { ..saved, square: none })
}

fn check_still_at(saved: Exhibit, seen: Square?) {
  if saved.square == seen { return }
  place = if saved.square is some(spot) { "to {spot.name()}" } else { "off the floor" }
  fail calls.invalid("{saved.details.name} has been moved {place} since you saw it.")
}

fn check_free(db: State, spot: Square) {
  match db.floor.tile(spot) {
    none => fail calls.invalid("{spot.name()} is outside the gallery.")
    some(:open) => {}
    some(tile) => fail calls.invalid("{spot.name()} is a {tile.name}, so nothing can stand there.")
  }

  if db.count_on(spot) > 0 {
    fail calls.invalid("Another exhibit has taken {spot.name()}.")
  }
}
