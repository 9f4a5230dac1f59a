// The brief's rule for how noise travels, stated as plainly as we can. It never runs. The code that
// does is proved to agree with it, so this calls none of that code.
import ./exhibit { Placed, Points }
import ./floor { Floor }
import ./floor_rule { is_inside, marking }
import ./square { Square }

pub spec fn are_side_by_side(a: Square, b: Square) -> Bool {
  (a.row == b.row and (a.column == b.column + 1 or b.column == a.column + 1))
    or (a.column == b.column and (a.row == b.row + 1 or b.row == a.row + 1))
}

// Whether noise can go from one square to another in a single step.
pub spec fn is_step(ground: Floor, from: Square, to: Square) -> Bool {
  are_side_by_side(from, to)
    and is_inside(ground, to)
    and marking(ground, to) is :open | :walkway | :entrance
}

// Whether there's a path of at most this many steps.
pub spec fn is_within(ground: Floor, from: Square, to: Square, steps: Int) -> Bool {
  decreases steps

  if steps <= 0 { return to == from }
  is_within(ground, from, to, steps - 1) or any last: Square {
    is_step(ground, last, to) and is_within(ground, from, last, steps - 1)
  }
}

// What's left of `noise` when it gets to `to`.
pub spec fn reaching(ground: Floor, from: Square, noise: Int, to: Square) -> Int {
  left_after(ground, from, noise, to, 0)
}

// This tries ever longer paths, from `steps` on, so it charges for the shortest.
pub spec fn left_after(ground: Floor, from: Square, noise: Int, to: Square, steps: Int) -> Int {
  decreases noise - steps
  claim result >= 0

  if steps >= noise { return 0 }
  if is_within(ground, from, to, steps) { return noise - steps }
  left_after(ground, from, noise, to, steps + 1)
}

// What one exhibit adds to the noise at another.
pub spec fn contribution(ground: Floor, source: Placed, listener: Placed) -> Int {
  if source.id == listener.id { return 0 }
  reaching(ground, source.square, source.details.noise, listener.square)
}

// The noise at an exhibit is the sum of what reaches it from all the others.
pub spec fn heard(ground: Floor, exhibits: [Placed], listener: Placed) -> Int {
  exhibits.sum(other => contribution(ground, other, listener))
}

// New noise bothers an exhibit if some of it gets there, and the total is then over its tolerance.
pub spec fn would_bother(
  ground: Floor,
  exhibits: [Placed],
  noise: Int,
  from: Square,
  listener: Placed,
) -> Bool {
  added = reaching(ground, from, noise, listener.square)
  added > 0 and heard(ground, exhibits, listener) + added > listener.details.tolerance
}

// This checks the rule itself. What's lost on the way is the length of a path, and none is shorter.
pub proof fn noise_takes_a_shortest_path(ground: Floor, from: Square, noise: Points, to: Square) {
  spec lost = noise - reaching(ground, from, noise, to)
  claim 0 <= lost <= noise
  claim if lost < noise { is_within(ground, from, to, lost) }
  claim every steps in 0..lost { not is_within(ground, from, to, steps) }
}

// Nowhere hears more of an exhibit that has been turned down.
pub proof fn less_noise_leaves_no_more(
  ground: Floor,
  from: Square,
  less: Int,
  more: Int,
  to: Square,
  steps: Int,
) {
  require less <= more
  claim left_after(ground, from, less, to, steps) <= left_after(ground, from, more, to, steps)
  decreases less - steps

  if steps < less {
    less_noise_leaves_no_more(ground, from, less, more, to, steps + 1)
  }
}
