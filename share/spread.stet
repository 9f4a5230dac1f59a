// How one exhibit's noise spreads over the floor.
import ./exhibit { Points }
import ./floor { Floor }
import ./noise_rule { is_step, is_within, left_after, reaching }
import ./square { Direction, Square, max_squares }

type Levels = List<Points> where it.size == max_squares

pub type Spread { levels: Levels }

// How much of the noise reaches a square.
pub fn Spread.at(self, spot: Square) -> Points { @levels[spot.index()] }

// Works outward from the source a ring at a time, so each square is first met by a shortest path.
pub fn Spread.new(ground: Floor, source: Square, noise: Points) -> Spread {
  claim every spot: Square { result.at(spot) == reaching(ground, source, noise, spot) }

  var sound = Spread { levels: List.filled(max_squares, 0) }
  sound.levels[source.index()] = noise
  var ring: List<Square> = [source]
  if noise == 0 { return sound }
  for steps in 1..noise {
    // The squares that have been met have their final levels, and the rest are further away.
    invariant every spot: Square {
      if is_within(ground, source, spot, steps - 1) {
        sound.at(spot) > 0 and sound.at(spot) == reaching(ground, source, noise, spot)
      } else {
        sound.at(spot) == 0
          and reaching(ground, source, noise, spot)
            == left_after(ground, source, noise, spot, steps)
      }
    }

    // The ring has been met, and every step to a silent square starts from it.
    invariant every spot in ring { sound.at(spot) > 0 }
    invariant every from: Square {
      every to: Square {
        if is_step(ground, from, to) and sound.at(from) > 0 and sound.at(to) == 0 { ring.has(from) }
      }
    }

    ring = sound.widen(ground, ring, noise - steps)
  }

  sound
}

// Gives `level` to the silent squares that are next to the ring, and returns those.
fn Spread.widen(edit self, ground: Floor, ring: [Square], level: Points) -> List<Square> {
  require level > 0
  claim every spot: Square {
    result.has(spot) == (old @at(spot) == 0 and any inner in ring { is_step(ground, inner, spot) })
  }

  claim every spot: Square {
    @at(spot) == if result.has(spot) { level } else { old @at(spot) }
  }

  var wider = List<Square>()
  around = ring.flat_map(inner => neighbors(ground, inner))
  for done, next in around {
    invariant every spot: Square {
      wider.has(spot) == (old @at(spot) == 0 and around[..done].has(spot))
    }

    invariant every spot: Square {
      @at(spot) == if wider.has(spot) { level } else { old @at(spot) }
    }

    if @at(next) > 0 { continue }
    @levels[next.index()] = level
    wider.push(next)
  }

  wider
}

// The squares that noise can reach in one step.
pub fn neighbors(ground: Floor, from: Square) -> List<Square> {
  claim every spot: Square { result.has(spot) == is_step(ground, from, spot) }

  var found = List<Square>()
  for direction in Direction.all {
    spot = from.step(direction) else continue
    if ground.tile(spot) is some(tile) and tile != :partition { found.push(spot) }
  }

  found
}

// A shortest path from the source to a square, with both ends. It's empty if no noise gets there.
pub fn Spread.path_to(self, end: Square) -> List<Square> {
  if @at(end) == 0 { return [] }
  var path: List<Square> = [end], spot = end, heading = Direction.up
  loop {
    // Going straight on comes first, so that the path doesn't zigzag.
    ways = [heading, :up, :left, :right, :down]
    heading = ways.first_where(way => @is_louder(spot, way)) else return path.reversed()
    spot = spot.step(heading) else panic("is_louder has found a square there")
    path.push(spot)
  }
}

fn Spread.is_louder(self, spot: Square, direction: Direction) -> Bool {
  spot.step(direction) is some(next) and @at(next) > @at(spot)
}
