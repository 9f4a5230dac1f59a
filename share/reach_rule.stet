// The rule for where visitors can go, stated as plainly as we can. It never runs, and calls none of
// the code that does. `taken` is the squares that have exhibits on them.
import ./floor { Floor }
import ./floor_rule { is_inside, marking }
import ./noise_rule { are_side_by_side }
import ./square { Square }

pub spec fn is_entrance(ground: Floor, spot: Square) -> Bool {
  is_inside(ground, spot) and marking(ground, spot) is :entrance
}

pub spec fn has_entrance(ground: Floor) -> Bool {
  any spot: Square { is_entrance(ground, spot) }
}

pub spec fn can_walk_on(ground: Floor, taken: [Square], spot: Square) -> Bool {
  is_inside(ground, spot)
    and marking(ground, spot) is :entrance | :walkway | :open
    and not taken.has(spot)
}

// Whether visitors can get to a square in at most this many steps.
pub spec fn can_get_to(ground: Floor, taken: [Square], spot: Square, steps: Int) -> Bool {
  decreases steps

  if steps < 0 or not can_walk_on(ground, taken, spot) { return false }
  is_entrance(ground, spot) or any last: Square {
    are_side_by_side(last, spot) and can_get_to(ground, taken, last, steps - 1)
  }
}

// Whether they can get beside the exhibit on a square in at most this many steps.
pub spec fn can_reach(ground: Floor, taken: [Square], spot: Square, steps: Int) -> Bool {
  any beside: Square { are_side_by_side(beside, spot) and can_get_to(ground, taken, beside, steps) }
}

pub spec fn is_out_of_reach(ground: Floor, taken: [Square], spot: Square) -> Bool {
  has_entrance(ground) and every steps: Int { not can_reach(ground, taken, spot, steps) }
}

pub spec fn leaves_none_out(ground: Floor, taken: [Square]) -> Bool {
  every spot in taken { not is_out_of_reach(ground, taken, spot) }
}
