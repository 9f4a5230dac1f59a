import random
import ./floor { drawn }
import ./reach_rule { plain_steps, plain_walk }
import ./soundscape { standing }
import ./square { at }

// The squares of a picture that have one of these marks.
pub fn marked(picture: Str, marks: Str) -> List<Square> {
  lines = picture.lines()
  drawn(picture).squares().filter(spot => marks.has(lines[spot.row][spot.column]))
}

// An E is an exhibit.
fn reach_in(picture: Str) -> Reach { Reach(drawn(picture), marked(picture, "E")) }

test "a walk goes over walkways and around exhibits, and starts from the nearest entrance" {
  expect reach_in(">=.E\n....\n....\n....").walk_to(at("D1")) == 2
  expect reach_in(">E.E\n....\n....\n....").walk_to(at("D1")) == 4
  expect reach_in(">E.E\n....\n....\n...>").walk_to(at("D1")) == 2
  expect reach_in(">E.E\n....\n....\n....").walk_to(at("B1")) == 0
}

test "touching an exhibit's corner doesn't reach it, and nor does squeezing between two corners" {
  reach = reach_in(">.#E\n...E\n.#..\n#.#.")
  expect reach.is_exhibit_out_of_reach(at("D1")) and not reach.is_exhibit_out_of_reach(at("D2"))
  expect reach.ground.squares().filter(spot => reach.is_square_out_of_reach(spot)) == [at("B4")]
  expect not reach.leaves_none_out()
}

test "with no entrance inside the gallery, nothing is out of reach and there are no walks" {
  ground = Floor { ..drawn("E#..>\n#....\n.....\n....."), width: 4 }
  reach = Reach(ground, [at("A1")])
  expect not reach.has_entrance and reach.leaves_none_out() and reach.walk_to(at("A1")) is none
  expect not ground.squares().any(spot => reach.is_square_out_of_reach(spot))
}

test "those that are out of reach are listed oldest first" {
  exhibits = [standing("c", "D1", 0, 0), standing("b", "A2", 0, 0), standing("a", "D2", 0, 0)]
  expect exhibits_out_of_reach(drawn(">#..\n.#..\n.#..\n.#.."), exhibits).map(it => it.id)
    == ["a", "c"]
}

test "a walk can wind through the whole of the largest gallery, far beyond any noise" {
  (open, wall) = (".".repeat(26), "#".repeat(25))
  picture = ">" + "{open}\n{wall}.\n{open}\n.{wall}\n".repeat(5)[1..]
  expect Reach(drawn(picture), [at("A20")]).walk_to(at("A20")) == 10 * 25 + 9 * 2
}

// A floor of 6 by 5 that's thick with partitions and exhibits, and usually has an entrance or two.
pub fn any_picture(seed: u32) -> Text {
  var rng = random.new(seed), picture = ""
  for _ in 0..5 {
    for _ in 0..6 { picture.push(">####EE==........"[rng.below(17)]) }
    picture.push('\n')
  }

  picture
}

test "walks, and what's out of reach, agree with a plain model" (seed: u32) {
  picture = any_picture(seed)
  (entrances, empty) = (marked(picture, ">"), marked(picture, ">=."))
  (reach, fewest) = (reach_in(picture), plain_steps(entrances, empty))
  for spot in marked(picture, "E") {
    walk = plain_walk(fewest, spot)
    expect reach.walk_to(spot) == walk
    expect reach.is_exhibit_out_of_reach(spot) == (entrances.size > 0 and walk is none)
  }

  expect reach.ground.squares().filter(spot => reach.is_square_out_of_reach(spot))
    == empty.filter(spot => entrances.size > 0 and not fewest.has(spot))
}

test "a route is as long as the walk, and goes over empty squares from an entrance" (seed: u32) {
  picture = any_picture(seed)
  reach = reach_in(picture)
  for spot in marked(picture, "E") {
    route = reach.route_to(spot)
    expect route.size == (reach.walk_to(spot) else -1) + 1
    if route.is_empty() { continue }
    expect marked(picture, ">").has(route[0]) and route.all(it => marked(picture, ">=.").has(it))
    for i, here in route { expect here.distance_to(route.get(i + 1) else spot) == 1 }
  }
}

test "a good part of the drawn floors leave an exhibit out, and a good part don't" {
  reaches = List.filled_by(60, seed => reach_in(any_picture(u32(seed))))
  expect reaches.count(reach => not reach.leaves_none_out()) >= 10
  expect reaches.count(reach => reach.has_entrance and reach.leaves_none_out()) >= 10
}
