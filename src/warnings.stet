// A move, a swap, or an edit that turns an exhibit up, may bother only those that its builder was
// warned of.
import ../share/exhibit { Placed, Points }
import ../share/forecast
import ../share/noise_rule { from_both_swapped, reaching, traded }
import ../share/square { Square, max_squares }
import ./access
import ./saved_noise { noise_after_swap, noise_without }
import ./state { State }

// Everyone's changes wait while this is searched, so it's no longer than a real warning can be.
pub type ExhibitIds = List<Text> where it.size <= max_squares

// Whether the builder was warned of every exhibit that theirs would bother, making this much noise
// on this square.
pub spec fn warns_of_all(
  db: State,
  id: Str,
  noise: Points,
  spot: Square,
  warned_of: [Text],
) -> Bool {
  every other: Placed {
    if is_unwarned(db, id, warned_of, other) {
      added = reaching(db.floor, spot, noise, other.square)
      added == 0 or noise_without(db, id, other) + added <= other.details.tolerance
    }
  }
}

// The same, for a swap of these two, either of which may be among those that are bothered.
pub spec fn warns_of_swap(db: State, one: Placed, other: Placed, warned_of: [Text]) -> Bool {
  every placed: Placed {
    if access.is_as_saved(db, placed) and not warned_of.has(placed.id) {
      after = traded(placed, one, other)
      from_both_swapped(db.floor, one, other, after) == 0
        or noise_after_swap(db, one, other, after) <= placed.details.tolerance
    }
  }
}

pub spec fn is_unwarned(db: State, id: Str, warned_of: [Text], other: Placed) -> Bool {
  access.is_as_saved(db, other) and other.id != id and not warned_of.has(other.id)
}

// The oldest exhibit that the warning left out. Two changes that each bother nobody may do so
// together, so this forecasts from the floor as it is now.
pub fn first_missed(db: State, id: Str, noise: Points, spot: Square, warned_of: [Text]) -> Placed? {
  claim (result is none) == warns_of_all(db, id, noise, spot, warned_of)

  listed = access.on_floor(db)
  others = forecast.without(id, db.floor, listed)
  proof saved_noise.a_forecast_sums_the_other_rows(db, listed, id)
  forecast.bothered(others, noise, spot).first_where(other => not warned_of.has(other.id))
}

// The same, for a swap of two exhibits that are on the floor.
pub fn first_missed_by_swap(db: State, one: Placed, other: Placed, warned_of: [Text]) -> Placed? {
  proved require one.id != other.id
    and access.is_as_saved(db, one)
    and access.is_as_saved(db, other)
  claim (result is none) == warns_of_swap(db, one, other, warned_of)

  listed = access.on_floor(db)
  prove every placed: Placed { listed.has(placed) == access.is_as_saved(db, placed) }
  prove every listener: Placed {
    noise_rule.heard(db.floor, listed.map(placed => traded(placed, one, other)), listener)
      == noise_after_swap(db, one, other, listener)
  } by {
    noise_rule.a_swap_changes_two_parts(db.floor, listed, one, other, listener)
    saved_noise.the_plan_sums_the_saved_rows(db, listed, listener)
  }

  forecast.bothered_by_swap(db.floor, listed, one, other)
    .first_where(placed => not warned_of.has(placed.id))
}
