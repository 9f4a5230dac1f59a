// The brief's rule for how noise travels, stated as plainly as we can. It never runs. The code that
// does is proved to agree with it, so this calls none of that code.
import ./exhibit { Placed, Points }
import ./floor { Floor }
import ./floor_rule { is_inside, marking }
import ./square { Square }

pub spec fn are_side_by_side(a: Square, b: Square) -> Bool {
  (a.row == b.row and (a.column == b.column + 1 or b.column == a.column + 1))
    or (a.column == b.column and (a.row == b.row + 1 or b.row == a.row + 1))
}

// Whether noise can go from one square to another in a single step.
pub spec fn is_step(ground: Floor, from: Square, to: Square) -> Bool {
  are_side_by_side(from, to)
    and is_inside(ground, to)
    and marking(ground, to) is :open | :walkway | :entrance
}

// Whether there's a path of at most this many steps.
pub spec fn is_within(ground: Floor, from: Square, to: Square, steps: Int) -> Bool {
  decreases steps

  if steps <= 0 { return to == from }
  is_within(ground, from, to, steps - 1) or any last: Square {
    is_step(ground, last, to) and is_within(ground, from, last, steps - 1)
  }
}

// What's left of `noise` when it gets to `to`.
pub spec fn reaching(ground: Floor, from: Square, noise: Int, to: Square) -> Int {
  left_after(ground, from, noise, to, 0)
}

// This tries ever longer paths, from `steps` on, so it charges for the shortest.
pub spec fn left_after(ground: Floor, from: Square, noise: Int, to: Square, steps: Int) -> Int {
  decreases noise - steps
  claim result >= 0

  if steps >= noise { return 0 }
  if is_within(ground, from, to, steps) { return noise - steps }
  left_after(ground, from, noise, to, steps + 1)
}

// What one exhibit adds to the noise at another.
pub spec fn contribution(ground: Floor, source: Placed, listener: Placed) -> Int {
  if source.id == listener.id { return 0 }
  reaching(ground, source.square, source.details.noise, listener.square)
}

// The noise at an exhibit is the sum of what reaches it from all the others.
pub spec fn heard(ground: Floor, exhibits: [Placed], listener: Placed) -> Int {
  exhibits.sum(other => contribution(ground, other, listener))
}

// New noise bothers an exhibit if some of it gets there, and the total is then over its tolerance.
pub spec fn would_bother(
  ground: Floor,
  exhibits: [Placed],
  noise: Int,
  from: Square,
  listener: Placed,
) -> Bool {
  added = reaching(ground, from, noise, listener.square)
  added > 0 and heard(ground, exhibits, listener) + added > listener.details.tolerance
}

// An exhibit as it would stand once these two had traded squares.
pub spec fn traded(placed: Placed, one: Placed, other: Placed) -> Placed {
  if placed.id == one.id { return Placed { ..placed, square: other.square } }
  if placed.id == other.id { Placed { ..placed, square: one.square } } else { placed }
}

// What two exhibits add to the noise at a listener, from where they stand and once they've swapped.
pub spec fn from_both(ground: Floor, one: Placed, other: Placed, listener: Placed) -> Int {
  contribution(ground, one, listener) + contribution(ground, other, listener)
}

pub spec fn from_both_swapped(ground: Floor, one: Placed, other: Placed, listener: Placed) -> Int {
  from_both(ground, traded(one, one, other), traded(other, one, other), listener)
}

// A swap bothers an exhibit if some noise of either gets to it afterward, and its total is then
// over its tolerance. All but `after` are given as they stood before.
pub spec fn is_bothered_by_swap(
  ground: Floor,
  exhibits: [Placed],
  one: Placed,
  other: Placed,
  after: Placed,
) -> Bool {
  from_both_swapped(ground, one, other, after) > 0
    and heard(ground, exhibits.map(placed => traded(placed, one, other)), after)
      > after.details.tolerance
}

// This checks the rule itself. What's lost on the way is the length of a path, and none is shorter.
pub proof fn noise_takes_a_shortest_path(ground: Floor, from: Square, noise: Points, to: Square) {
  spec lost = noise - reaching(ground, from, noise, to)
  claim 0 <= lost <= noise
  claim if lost < noise { is_within(ground, from, to, lost) }
  claim every steps in 0..lost { not is_within(ground, from, to, steps) }
}

// A swap changes only what those two add to a sum.
pub proof fn a_swap_changes_two_parts(
  ground: Floor,
  exhibits: [Placed],
  one: Placed,
  other: Placed,
  listener: Placed,
) {
  require one.id != other.id, exhibits.all_distinct(placed => placed.id)
  require every placed in exhibits {
    (placed.id != one.id or placed == one) and (placed.id != other.id or placed == other)
  }

  spec gain_of_one =
    contribution(ground, traded(one, one, other), listener) - contribution(ground, one, listener)
  spec gain_of_other = contribution(ground, traded(other, one, other), listener)
    - contribution(ground, other, listener)
  claim heard(ground, exhibits.map(placed => traded(placed, one, other)), listener)
    == heard(ground, exhibits, listener)
      + (if exhibits.has(one) { gain_of_one } else { 0 })
      + (if exhibits.has(other) { gain_of_other } else { 0 })

  if exhibits.size > 0 {
    a_swap_changes_two_parts(ground, exhibits[..exhibits.size - 1], one, other, listener)
  }
}

// Nowhere hears more of an exhibit that has been turned down.
pub proof fn less_noise_leaves_no_more(
  ground: Floor,
  from: Square,
  less: Int,
  more: Int,
  to: Square,
  steps: Int,
) {
  require less <= more
  claim left_after(ground, from, less, to, steps) <= left_after(ground, from, more, to, steps)
  decreases less - steps

  if steps < less {
    less_noise_leaves_no_more(ground, from, less, more, to, steps + 1)
  }
}
