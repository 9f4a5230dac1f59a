// Where visitors can get to from the entrances, and how far that is.
import ./exhibit { Placed }
import ./floor { Floor, Tile }
import ./floor_rule { marking }
import ./noise_rule { are_side_by_side }
import ./reach_rule { can_get_to, can_reach, can_walk_on, is_entrance, is_route }
import ./spread { neighbors }
import ./square { Direction, Square, max_squares }

// The fewest steps to each square, or none if there's no way there.
type Counts = List<Int?> where it.size == max_squares

// `taken` is the squares that have exhibits on them.
pub type Reach {
  pub readonly ground: Floor,
  pub readonly taken: List<Square>,
  pub readonly has_entrance: Bool,
  counts: Counts,
}
  claim @has_entrance == reach_rule.has_entrance(@ground)
  claim every spot: Square {
    every steps: Int {
      can_get_to(@ground, @taken, spot, steps) == is_at_most(@counts[spot.index()], steps)
    }
  }

spec fn is_at_most(fewest: Int?, steps: Int) -> Bool { fewest is some(count) and count <= steps }

// Works outward from every entrance a ring at a time, so each square is first met by a shortest
// route.
pub fn Reach.new(ground: Floor, taken: [Square]) -> Reach {
  claim result.ground == ground and result.taken == taken

  entrances = ground.squares().filter(spot => ground.tile(spot) == Tile.entrance)
  maze = walled_off(ground, taken)
  var counts: Counts = List.filled(max_squares, none), steps = 0
  var next = entrances.filter(spot => maze.tile(spot) == Tile.entrance)
  while not next.is_empty() {
    invariant steps >= 0

    // The squares that are fewer than `steps` away have their final counts.
    invariant every spot: Square {
      every limit: Int {
        if limit < steps {
          can_get_to(ground, taken, spot, limit) == is_at_most(counts[spot.index()], limit)
        }
      }
    }

    // With those in `next`, they're all that another step can get to.
    invariant every spot: Square {
      can_get_to(ground, taken, spot, steps) == (counts[spot.index()] is not none or next.has(spot))
    }

    ring = meet(edit counts, next, steps)
    prove every spot: Square {
      can_get_to(ground, taken, spot, steps) == (counts[spot.index()] is not none)
    }

    prove every spot: Square {
      ring.has(spot)
        == (can_get_to(ground, taken, spot, steps)
          and not can_get_to(ground, taken, spot, steps - 1))
    }

    next = ring.flat_map(spot => neighbors(maze, spot))
    prove every spot: Square {
      next.has(spot)
        == (can_walk_on(ground, taken, spot) and any last in ring { are_side_by_side(last, spot) })
    }

    proof reach_rule.more_steps_will_do(ground, taken, steps + 1)
    steps += 1
  }

  // The last step got nowhere new, so visitors can never get to a square that has no count.
  prove every limit: Int {
    if limit >= steps {
      every spot: Square {
        can_get_to(ground, taken, spot, limit) == (counts[spot.index()] is not none)
      }
    }
  } by {
    reach_rule.nothing_lies_beyond(ground, taken, steps, limit)
  }

  Reach { ground, taken, has_entrance: not entrances.is_empty(), counts }
}

// To a visitor, an exhibit is as good as a partition.
fn walled_off(ground: Floor, taken: [Square]) -> Floor {
  claim result.width == ground.width and result.depth == ground.depth
  claim every spot: Square {
    marking(result, spot) == if taken.has(spot) { Tile.partition } else { marking(ground, spot) }
  }

  var maze = copy ground
  for spot in taken { maze.tiles[spot.index()] = :partition }
  maze
}

// Gives this count to those of the squares that have none yet, and returns those.
fn meet(edit counts: Counts, squares: [Square], steps: Int) -> List<Square> {
  claim every spot: Square {
    result.has(spot) == (squares.has(spot) and (old counts)[spot.index()] is none)
  }

  claim every spot: Square {
    counts[spot.index()] == if result.has(spot) { some(steps) } else { (old counts)[spot.index()] }
  }

  var ring = List<Square>()
  for spot in squares {
    if counts[spot.index()] is not none { continue }
    counts[spot.index()] = steps
    ring.push(spot)
  }

  ring
}

pub fn Reach.among(ground: Floor, exhibits: [Placed]) -> Reach {
  Reach(ground, exhibits.map(placed => placed.square))
}

// Whether it's an empty square that visitors can't get to.
pub fn Reach.is_square_out_of_reach(self, spot: Square) -> Bool {
  claim result
    == (reach_rule.has_entrance(@ground)
      and can_walk_on(@ground, @taken, spot)
      and every steps: Int { not can_get_to(@ground, @taken, spot, steps) })

  prove if @counts[spot.index()] is some(count) { can_get_to(@ground, @taken, spot, count) }

  @has_entrance
    and @counts[spot.index()] is none
    and @ground.tile(spot) is some(:open) | some(:walkway) | some(:entrance)
    and not @taken.has(spot)
}

// The walk to the exhibit on a square, or none if visitors can't reach it.
pub fn Reach.walk_to(self, spot: Square) -> Int? {
  claim every steps: Int {
    can_reach(@ground, @taken, spot, steps) == is_at_most(result, steps)
  }

  Direction.all.filter_map(way => @counts[(try spot.step(way)).index()]).min()
}

// A shortest route from an entrance to a square beside that exhibit, with both ends. It's empty if
// there's none.
pub fn Reach.route_to(self, spot: Square) -> List<Square> {
  claim if @walk_to(spot) is some(steps) {
    result.size == steps + 1 and is_route(@ground, @taken, result, spot)
  } else {
    result.is_empty()
  }

  walk = @walk_to(spot) else return []
  prove can_reach(@ground, @taken, spot, walk)
  var route = List<Square>(), here = spot, heading = Direction.up
  for steps in reverse 0..walk + 1 {
    invariant if route.is_empty() {
      here == spot
    } else {
      here == route[0]
        and can_get_to(@ground, @taken, here, steps)
        and are_side_by_side(route[route.size - 1], spot)
    }

    invariant every square in route { can_walk_on(@ground, @taken, square) }
    invariant every i in 1..route.size { are_side_by_side(route[i - 1], route[i]) }

    // Going straight on comes first, so that the route doesn't zigzag.
    ways = [heading, :up, :left, :right, :down]
    heading = ways.first_where(
      way => here.step(way) is some(next) and @counts[next.index()] == steps
    ) else panic("each square was met from one that's a step nearer")
    here = here.step(heading) else panic("there's a square that way")
    route.insert(0, here)
  }

  route
}

// Whether visitors can't get beside the exhibit on that square.
pub fn Reach.is_exhibit_out_of_reach(self, spot: Square) -> Bool {
  claim result == reach_rule.is_out_of_reach(@ground, @taken, spot)

  prove if @walk_to(spot) is some(walk) { can_reach(@ground, @taken, spot, walk) }

  @has_entrance and @walk_to(spot) is none
}

pub fn Reach.leaves_none_out(self) -> Bool {
  claim result == reach_rule.leaves_none_out(@ground, @taken)

  @taken.all(spot => not @is_exhibit_out_of_reach(spot))
}

// The exhibits that visitors couldn't reach if all of these stood on this floor, oldest first.
pub fn exhibits_out_of_reach(ground: Floor, exhibits: [Placed]) -> List<Placed> {
  spec taken = exhibits.map(placed => placed.square)
  claim every placed: Placed {
    result.has(placed)
      == (exhibits.has(placed) and reach_rule.is_out_of_reach(ground, taken, placed.square))
  }

  claim result.is_empty() == reach_rule.leaves_none_out(ground, taken)
  claim every i in 1..result.size { result[i - 1].id <= result[i].id }

  reach = Reach.among(ground, exhibits)
  exhibits
    .filter(placed => reach.is_exhibit_out_of_reach(placed.square))
    .sorted_by(placed => placed.id)
}
