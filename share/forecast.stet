// What would happen if an exhibit stood on some square. A function that's about one exhibit takes
// the soundscape of the others, so that its noise from where it stands now isn't counted as well.
import ./exhibit { Placed, Points }
import ./floor { Floor }
import ./floor_rule { can_stand_on }
import ./noise_rule { heard, is_bothered_by_swap, traded, would_bother }
import ./reach { Reach }
import ./reach_rule { leaves_none_out }
import ./soundscape { Soundscape }
import ./spread { Spread }
import ./square { Square }

// The soundscape of every exhibit but one.
pub fn without(id: Str, ground: Floor, exhibits: [Placed]) -> Soundscape {
  claim result.ground == ground
  claim every placed: Placed {
    result.exhibits.count_of(placed) == if placed.id == id { 0 } else { exhibits.count_of(placed) }
  }

  Soundscape(ground, exhibits.filter(placed => placed.id != id))
}

pub fn is_free(others: Soundscape, spot: Square) -> Bool {
  claim result
    == (can_stand_on(others.ground, spot)
      and every other in others.exhibits { other.square != spot })

  others.ground.is_open(spot) and others.exhibits.all(placed => placed.square != spot)
}

// The exhibits that would be bothered by this much noise from a square.
pub fn bothered(others: Soundscape, noise: Points, spot: Square) -> List<Placed> {
  claim result == others.exhibits.filter(
    other => would_bother(others.ground, others.exhibits, noise, spot, other)
  )

  sound = Spread(others.ground, spot, noise)
  others.readings
    .filter(reading => {
      added = sound.at(reading.exhibit.square)
      added > 0 and reading.excess() + added > 0
    })
    .map(reading => reading.exhibit)
}

// The exhibits that either of two would bother once they had traded squares, which may include
// those two. Each is given as it would then stand.
pub fn bothered_by_swap(
  ground: Floor,
  exhibits: [Placed],
  one: Placed,
  other: Placed,
) -> List<Placed> {
  claim every placed: Placed {
    if one.id != other.id {
      result.has(placed)
        == (exhibits.map(it => traded(it, one, other)).has(placed)
          and is_bothered_by_swap(ground, exhibits, one, other, placed))
    }
  }

  after = exhibits.map(placed => {
    if placed.id == one.id { return Placed { ..placed, square: other.square } }
    if placed.id == other.id { Placed { ..placed, square: one.square } } else { placed }
  })

  prove identical(after, exhibits.map(placed => traded(placed, one, other)))
  from_one = Spread(ground, other.square, one.details.noise)
  from_other = Spread(ground, one.square, other.details.noise)
  Soundscape(ground, after).readings
    .filter(reading => {
      Placed { id, square, .. } = reading.exhibit
      hears_one = id != one.id and from_one.at(square) > 0
      hears_other = id != other.id and from_other.at(square) > 0
      reading.is_drowned() and (hears_one or hears_other)
    })
    .map(reading => reading.exhibit)
}

// The free squares from which this much noise would bother nobody.
pub fn quiet_squares(others: Soundscape, noise: Points) -> List<Square> {
  claim every spot: Square {
    result.has(spot)
      == (can_stand_on(others.ground, spot) and every other in others.exhibits {
        other.square != spot
          and not would_bother(others.ground, others.exhibits, noise, spot, other)
      })
  }

  others.ground.squares()
    .filter(spot => is_free(others, spot) and bothered(others, noise, spot).is_empty())
}

// Those of the squares where a newcomer would leave no exhibit out of reach, not even itself.
pub fn keeping_reach(others: Soundscape, squares: [Square]) -> List<Square> {
  claim every spot: Square {
    result.has(spot) == (squares.has(spot) and keeps_reach(others, spot))
  }

  taken = others.exhibits.map(placed => placed.square)
  if not Reach(others.ground, taken).has_entrance { return squares }
  squares.filter(spot => Reach(others.ground, copy taken + [spot]).leaves_none_out())
}

pub spec fn keeps_reach(others: Soundscape, spot: Square) -> Bool {
  leaves_none_out(others.ground, others.exhibits.map(placed => placed.square) + [spot])
}

// Whoever takes a quiet square drowns out nobody, and adds nothing for those who already were.
pub proof fn quiet_squares_do_no_harm(others: Soundscape, newcomer: Placed, neighbor: Placed) {
  require others.exhibits.has(neighbor)
  require quiet_squares(others, newcomer.details.noise).has(newcomer.square)
  claim heard(others.ground, others.exhibits + [newcomer], neighbor)
    <= max(neighbor.details.tolerance, heard(others.ground, others.exhibits, neighbor))
}

// Nor does a newcomer on any square harm a neighbor that the warning leaves out.
pub proof fn warnings_miss_nobody(others: Soundscape, newcomer: Placed, neighbor: Placed) {
  require others.exhibits.has(neighbor)
  require not bothered(others, newcomer.details.noise, newcomer.square).has(neighbor)
  claim heard(others.ground, others.exhibits + [newcomer], neighbor)
    <= max(neighbor.details.tolerance, heard(others.ground, others.exhibits, neighbor))
}
