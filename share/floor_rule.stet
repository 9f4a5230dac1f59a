// What a floor means, for claims to speak of. It never runs, and calls none of the code that does.
import ./floor { Dab, Floor, Tile }
import ./square { Square }

pub spec fn is_inside(ground: Floor, spot: Square) -> Bool {
  spot.column < ground.width and spot.row < ground.depth
}

// What a square was last painted as, even if it's now outside the gallery. Saved floors have 26
// tiles to a row, so that number can't follow `max_columns`.
pub spec fn marking(ground: Floor, spot: Square) -> Tile {
  ground.tiles[spot.row * 26 + spot.column]
}

pub spec fn can_stand_on(ground: Floor, spot: Square) -> Bool {
  is_inside(ground, spot) and marking(ground, spot) is :open
}

// Whether `after` is `before` with these dabs on it, and no other change. If several are on one
// square, the last one shows.
pub spec fn is_painted(before: Floor, dabs: [Dab], after: Floor) -> Bool {
  after.width == before.width
    and after.depth == before.depth
    and every spot: Square { marking(after, spot) == marking_after(before, dabs, spot) }
}

pub spec fn marking_after(ground: Floor, dabs: [Dab], spot: Square) -> Tile {
  claim if every dab in dabs { dab.square != spot } {
    result == marking(ground, spot)
  } else {
    any dab in dabs { dab.square == spot and dab.now == result }
  }

  last = dabs.last() else return marking(ground, spot)
  if last.square == spot { last.now } else { marking_after(ground, dabs[..dabs.size - 1], spot) }
}

// Whether these dabs are on just the squares that differ, and say what each was and now is.
pub spec fn lists_the_changes(before: Floor, after: Floor, dabs: [Dab]) -> Bool {
  every dab: Dab {
    dabs.has(dab)
      == (dab.was != dab.now
        and dab.was == marking(before, dab.square)
        and dab.now == marking(after, dab.square))
  }
}
