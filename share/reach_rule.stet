// The rule for where visitors can go, stated as plainly as we can. It never runs, and calls none of
// the code that does. `taken` is the squares that have exhibits on them.
import ./floor { Floor }
import ./floor_rule { is_inside, marking }
import ./noise_rule { are_side_by_side }
import ./square { Square }

pub spec fn is_entrance(ground: Floor, spot: Square) -> Bool {
  is_inside(ground, spot) and marking(ground, spot) is :entrance
}

pub spec fn has_entrance(ground: Floor) -> Bool {
  any spot: Square { is_entrance(ground, spot) }
}

pub spec fn can_walk_on(ground: Floor, taken: [Square], spot: Square) -> Bool {
  is_inside(ground, spot)
    and marking(ground, spot) is :entrance | :walkway | :open
    and not taken.has(spot)
}

// Whether visitors can get to a square in at most this many steps.
pub spec fn can_get_to(ground: Floor, taken: [Square], spot: Square, steps: Int) -> Bool {
  decreases steps

  if steps < 0 or not can_walk_on(ground, taken, spot) { return false }
  is_entrance(ground, spot) or any last: Square {
    are_side_by_side(last, spot) and can_get_to(ground, taken, last, steps - 1)
  }
}

// Whether they can get beside the exhibit on a square in at most this many steps.
pub spec fn can_reach(ground: Floor, taken: [Square], spot: Square, steps: Int) -> Bool {
  any beside: Square {
    are_side_by_side(beside, spot) and can_get_to(ground, taken, beside, steps)
  }
}

pub spec fn is_out_of_reach(ground: Floor, taken: [Square], spot: Square) -> Bool {
  has_entrance(ground) and every steps: Int { not can_reach(ground, taken, spot, steps) }
}

pub spec fn leaves_none_out(ground: Floor, taken: [Square]) -> Bool {
  opaque

  every spot in taken { not is_out_of_reach(ground, taken, spot) }
}

// Whether a visitor could follow these squares from an entrance, and end up beside `spot`.
pub spec fn is_route(ground: Floor, taken: [Square], route: [Square], spot: Square) -> Bool {
  route.size > 0
    and is_entrance(ground, route[0])
    and are_side_by_side(route[route.size - 1], spot)
    and (every square in route { can_walk_on(ground, taken, square) })
    and every i in 1..route.size { are_side_by_side(route[i - 1], route[i]) }
}

// Taking exhibits off the floor puts none of the rest out of reach.
pub proof fn fewer_leave_none_out(ground: Floor, fewer: [Square], more: [Square]) {
  about leaves_none_out(ground, fewer), leaves_none_out(ground, more)
  claim if leaves_none_out(ground, more) and every spot in fewer { more.has(spot) } {
    leaves_none_out(ground, fewer)
  }

  if every spot in fewer { more.has(spot) } {
    prove every steps: Int {
      every spot: Square {
        if can_get_to(ground, more, spot, steps) { can_get_to(ground, fewer, spot, steps) }
      }
    } by {
      fewer_block_no_way(ground, fewer, more, steps)
    }
  }
}

proof fn fewer_block_no_way(ground: Floor, fewer: [Square], more: [Square], steps: Int) {
  require every spot in fewer { more.has(spot) }
  claim every spot: Square {
    if can_get_to(ground, more, spot, steps) { can_get_to(ground, fewer, spot, steps) }
  }

  decreases steps

  if steps >= 0 { fewer_block_no_way(ground, fewer, more, steps - 1) }
}

// A square that visitors can get to in some steps can be got to in more.
pub proof fn more_steps_will_do(ground: Floor, taken: [Square], steps: Int) {
  claim every spot: Square {
    if can_get_to(ground, taken, spot, steps - 1) { can_get_to(ground, taken, spot, steps) }
  }

  decreases steps

  if steps >= 0 { more_steps_will_do(ground, taken, steps - 1) }
}

// Once another step gets visitors nowhere new, no number of steps does.
pub proof fn nothing_lies_beyond(ground: Floor, taken: [Square], last: Int, steps: Int) {
  require 0 <= last <= steps
  require every spot: Square {
    can_get_to(ground, taken, spot, last) == can_get_to(ground, taken, spot, last - 1)
  }

  claim every spot: Square {
    can_get_to(ground, taken, spot, steps) == can_get_to(ground, taken, spot, last - 1)
  }

  decreases steps

  if steps > last { nothing_lies_beyond(ground, taken, last, steps - 1) }
}
