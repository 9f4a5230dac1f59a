// A slow, plain model of the brief, for tests to compare with. It calls none of the app's code.

// The length of the shortest path to each square that can be reached without leaving `passable`.
pub fn distances_from(start: Square, passable: [Square]) -> Map<Square, Int> {
  var distances = Map<Square, Int>(), has_shortened = true
  distances[start] = 0
  while has_shortened {
    has_shortened = false
    for from in passable {
      steps = (distances.get(from) else continue) + 1
      for to in passable {
        is_next = (from.column - to.column).abs() + (from.row - to.row).abs() == 1
        if is_next and steps < (distances.get(to) else Int.max_value()) {
          distances[to] = steps
          has_shortened = true
        }
      }
    }
  }

  distances
}

pub fn plain_amount(source: Placed, listener: Placed, passable: [Square]) -> Int {
  if source.id == listener.id { return 0 }
  steps = distances_from(source.square, passable).get(listener.square) else return 0
  max(source.details.noise - steps, 0)
}
