// A slow, plain model of the rules for reach in NOTES.md, for tests to compare with. It calls none
// of the app's code.
import ./noise_rule { distances_from }

// The fewest steps to each square that visitors can get to. `empty` has every square that they may
// step on.
pub fn plain_steps(entrances: [Square], empty: [Square]) -> Map<Square, Int> {
  var fewest = Map<Square, Int>()
  for entrance in entrances {
    for spot, steps in distances_from(entrance, empty) {
      fewest[spot] = min(steps, fewest.get(spot) else steps)
    }
  }

  fewest
}

pub fn plain_walk(fewest: Map<Square, Int>, exhibit: Square) -> Int? {
  fewest.keys()
    .filter(spot => (spot.column - exhibit.column).abs() + (spot.row - exhibit.row).abs() == 1)
    .filter_map(spot => fewest.get(spot))
    .min()
}
