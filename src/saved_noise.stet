// The noise at an exhibit, stated over the saved rows. Nothing here runs.
import ../share/exhibit { Placed }
import ../share/floor { Floor }
import ../share/noise_rule { contribution, from_both, from_both_swapped, heard, reaching, traded }
import ./access { lists_the_floor }
import ./state { Exhibit, State }

pub spec fn noise_at(db: State, listener: Placed) -> Int {
  db.exhibits.entries().sum(row => added_by(db.floor, row, listener))
}

// What it would be if one exhibit were off the floor.
pub spec fn noise_without(db: State, id: Str, listener: Placed) -> Int {
  db.exhibits.entries().filter(row => row.0 != id).sum(row => added_by(db.floor, row, listener))
}

// What it would be if two exhibits traded squares. The listener is where it would then stand.
pub spec fn noise_after_swap(db: State, one: Placed, other: Placed, listener: Placed) -> Int {
  noise_at(db, listener)
    - from_both(db.floor, one, other, listener)
    + from_both_swapped(db.floor, one, other, listener)
}

spec fn added_by(ground: Floor, row: (Text, Exhibit), listener: Placed) -> Int {
  (id, saved) = row
  from = saved.square else return 0
  if id == listener.id { 0 } else { reaching(ground, from, saved.details.noise, listener.square) }
}

// A sum over the plan's exhibits counts each saved row once, and none from a workshop.
pub proof fn the_plan_sums_the_saved_rows(db: State, listed: [Placed], listener: Placed) {
  require lists_the_floor(db, listed)
  claim heard(db.floor, listed, listener) == noise_at(db, listener)

  sums_agree(db.floor, db.exhibits.entries(), listed, listener)
}

pub proof fn a_forecast_sums_the_other_rows(db: State, listed: [Placed], id: Str) {
  require lists_the_floor(db, listed)

  spec others = listed.filter(placed => placed.id != id)
  claim every other: Placed {
    others.has(other) == (access.is_as_saved(db, other) and other.id != id)
  }

  claim every other: Placed {
    heard(db.floor, others, other) == noise_without(db, id, other)
  } by {
    sums_agree(db.floor, db.exhibits.entries().filter(row => row.0 != id), others, other)
  }
}

pub proof fn changes_by_one_row(before: State, after: State, id: Text, listener: Placed) {
  require id.size <= Size.max_items()
  require after.exhibits.differs_only_at(before.exhibits, id), identical(after.floor, before.floor)
  claim noise_without(before, id, listener) <= noise_at(before, listener)
  claim if after.exhibits.row(id) is some(saved) {
    noise_at(after, listener)
      == noise_without(before, id, listener) + added_by(before.floor, (id, saved), listener)
  }

  prove noise_without(after, id, listener) == noise_without(before, id, listener)

  if after.exhibits.row(id) is some(saved) {
    counts_a_row_once(before.floor, after.exhibits.entries(), (id, saved), listener)
  }
}

// Setting one row replaces what that row adds, and nothing else.
pub proof fn replaces_one_part(
  before: State,
  after: State,
  was: Placed,
  now: Placed,
  listener: Placed,
) {
  require was.id == now.id, was.id.size <= Size.max_items()
  require after.exhibits.differs_only_at(before.exhibits, was.id),
    identical(after.floor, before.floor)
  require access.is_as_saved(before, was), access.is_as_saved(after, now)
  claim noise_at(after, listener)
    == noise_at(before, listener)
      - contribution(before.floor, was, listener)
      + contribution(before.floor, now, listener)

  changes_by_one_row(before, after, was.id, listener)
  changes_by_one_row(before, before, was.id, listener)
}

// A swap that's saved one row at a time leaves the noise and the exhibits as its warning had them.
pub proof fn a_swap_goes_as_forecast(
  before: State,
  halfway: State,
  after: State,
  one: Placed,
  other: Placed,
) {
  require one.id != other.id, one.id.size <= Size.max_items(), other.id.size <= Size.max_items()
  require access.is_as_saved(before, one), access.is_as_saved(before, other)
  require before.exhibits.row(one.id) is some(was)
    and halfway.has_only_set(before, one.id, Exhibit { ..was, square: other.square })
  require before.exhibits.row(other.id) is some(was)
    and after.has_only_set(halfway, other.id, Exhibit { ..was, square: one.square })

  spec now_one = traded(one, one, other)
  spec now_other = traded(other, one, other)
  claim every listener: Placed {
    noise_at(after, listener) == noise_after_swap(before, one, other, listener)
  } by {
    replaces_one_part(before, halfway, one, now_one, listener)
    replaces_one_part(halfway, after, other, now_other, listener)
  }

  // Trading back gives what was saved before.
  claim every placed: Placed {
    if access.is_as_saved(after, placed) {
      was = traded(placed, now_one, now_other)
      access.is_as_saved(before, was) and identical(traded(was, one, other), placed)
    }
  }
}

// An exhibit that stays where it is, and gets no louder, adds nothing to what another hears.
pub proof fn turning_down_adds_nothing(before: State, after: State, id: Text, listener: Placed) {
  require id.size <= Size.max_items()
  require after.exhibits.differs_only_at(before.exhibits, id), identical(after.floor, before.floor)
  claim if before.exhibits.row(id) is some(was)
      and after.exhibits.row(id) is some(now)
      and now.square == was.square
      and now.details.noise <= was.details.noise {
    noise_at(after, listener) <= noise_at(before, listener)
  }

  changes_by_one_row(before, after, id, listener)
  changes_by_one_row(before, before, id, listener)
  if before.exhibits.row(id) is some(was)
      and after.exhibits.row(id) is some(now)
      and was.square is some(spot)
      and now.details.noise <= was.details.noise {
    noise_rule.less_noise_leaves_no_more(
      before.floor,
      spot,
      now.details.noise,
      was.details.noise,
      listener.square,
      0,
    )
  }
}

proof fn counts_a_row_once(
  ground: Floor,
  rows: [(Text, Exhibit)],
  one: (Text, Exhibit),
  listener: Placed,
) {
  require rows.all_distinct(row => row.0), any row in rows { identical(row, one) }
  claim rows.sum(row => added_by(ground, row, listener))
    == rows.filter(row => row.0 != one.0).sum(row => added_by(ground, row, listener))
      + added_by(ground, one, listener)

  if rows[rows.size - 1].0 != one.0 {
    counts_a_row_once(ground, rows[..rows.size - 1], one, listener)
  }
}

proof fn sums_agree(ground: Floor, rows: [(Text, Exhibit)], listed: [Placed], listener: Placed) {
  require rows.all_distinct(row => row.0), listed.all_distinct(placed => placed.id)
  require every placed in listed {
    any row in rows {
      row.0 == placed.id and row.1.square == placed.square and row.1.details == placed.details
    }
  }

  require every row in rows {
    row.1.square is none or any placed in listed { placed.id == row.0 }
  }

  claim heard(ground, listed, listener) == rows.sum(row => added_by(ground, row, listener))
  decreases rows.size

  if rows.last() is some(last) {
    if listed.find_where(placed => placed.id == last.0) is some(at) {
      // Taking that exhibit out of the list removes just its part of the sum.
      sum_without(listed, at, other => contribution(ground, other, listener))

      // The ids that are left still differ.
      distinct_without(listed, at, placed => placed.id)
      sums_agree(ground, rows[..rows.size - 1], listed.without(at), listener)
    } else {
      sums_agree(ground, rows[..rows.size - 1], listed, listener)
    }
  }
}
