// How the floor is shaded. The scale is fixed, so a shade means the same before and after a move.

// The least noise that gets each shade.
pub const thresholds: List<Int> = [0, 1, 4, 8, 12, 18, 25, 40, 60, 100]

pub fn shade_of(level: Int) -> Int { thresholds.count(least => level >= least) - 1 }

expect [0, 1, 3, 4, 24, 25].map(level => shade_of(level)) == [0, 1, 1, 2, 5, 6]
expect [39, 40, 59, 60, 99, 100, 900].map(level => shade_of(level)) == [6, 7, 7, 8, 8, 9, 9]
