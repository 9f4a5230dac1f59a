import ./floor { drawn }
import ./reach { any_picture, marked }
import ./reach_rule { plain_steps, plain_walk }
import ./soundscape { standing }
import ./square { at }

// The floor with an o on each quiet square.
fn picture(others: Soundscape, noise: Points) -> List<Text> {
  quiet = quiet_squares(others, noise)
  marks = others.ground.squares().map(spot => if quiet.has(spot) { "o" } else { "." })
  marks.chunks(others.ground.width).map(row => row.join(""))
}

test "a partition makes the squares behind it quiet, and only free squares are offered" {
  others = Soundscape(drawn(".#..\n.#..\n....\n...="), [standing("Ear", "A1", 0, 1)])
  expect picture(others, 5) == ["..oo", "..oo", "..oo", ".oo."]
  expect picture(others, 0) == ["..oo", "o.oo", "oooo", "ooo."]
}

test "what an exhibit hears already uses up its tolerance, but not if that's from the mover" {
  ground = drawn("....\n....\n....\n....")
  exhibits = [standing("Ear", "A1", 0, 2), standing("Drum", "C1", 4, 99)]
  expect picture(without("Bell", ground, exhibits), 4) == ["....", "...o", "..oo", ".ooo"]
  expect picture(without("Drum", ground, exhibits), 4) == ["..oo", ".ooo", "oooo", "oooo"]
}

test "an exhibit that's already drowned out is bothered by one more point, but not by none" {
  others = Soundscape(Floor {}, [standing("Ear", "A1", 0, 0), standing("Drum", "B1", 9, 99)])
  expect bothered(others, 3, at("A3")).map(it => it.id) == ["Ear"]
  expect bothered(others, 3, at("A4")).is_empty()
}

test "a forecast leaves out the mover, and not another exhibit that's just like it" {
  twins = [standing("Drum", "A1", 4, 0), Placed { ..standing("Drum", "C1", 4, 0), id: "twin" }]
  expect without("Drum", Floor {}, twins).exhibits.map(it => it.id) == ["twin"]
  expect without("", Floor {}, twins).exhibits == twins
}

// Who would be bothered if the first two traded squares, whichever of them was selected.
fn swap_warning(exhibits: [Placed]) -> List<Text> {
  listed = bothered_by_swap(Floor {}, exhibits, exhibits[0], exhibits[1])
  expect bothered_by_swap(Floor {}, exhibits, exhibits[1], exhibits[0]) == listed
  listed.map(it => it.id)
}

test "a swap counts the noise of both from their new squares, and of neither from its old one" {
  pair = [standing("Drum", "A1", 9, 99), standing("Bell", "E1", 7, 99)]

  // On F1 it would hear 8 of the drum and 2 of the bell.
  expect swap_warning(pair + [standing("Ear", "F1", 0, 10)]).is_empty()
  expect swap_warning(pair + [standing("Ear", "F1", 0, 9)]) == ["Ear"]
}

test "a swap bothers one that's already drowned out only if either's noise would reach it" {
  pair = [standing("Drum", "A1", 3, 99), standing("Bell", "E1", 0, 99)]
  rest = [standing("Near", "G1", 0, 0), standing("Far", "H1", 0, 0), standing("Jet", "H2", 9, 99)]
  expect swap_warning(pair[..] + rest) == ["Near"]
}

test "one of a swapped pair can be bothered by the other, but not by its own noise" {
  (bell, jet) = (standing("Bell", "E1", 5, 1), standing("Jet", "A2", 3, 99))
  expect swap_warning([standing("Drum", "A1", 5, 99), bell]).is_empty()
  expect swap_warning([standing("Drum", "A1", 5, 99), bell, jet]) == ["Bell"]
  expect swap_warning([standing("Drum", "A1", 4, 99), bell, jet]).is_empty()
}

test "the squares that keep every exhibit in reach agree with a plain model" (seed: u32) {
  layout = any_picture(seed)
  (entrances, taken, free) = (marked(layout, ">"), marked(layout, "E"), marked(layout, "."))
  others = Soundscape(drawn(layout), taken.map(spot => standing(spot.name(), spot.name(), 0, 0)))
  expect keeping_reach(others, free) == free.filter(spot => {
    fewest = plain_steps(entrances, marked(layout, ">=.").filter(other => other != spot))
    entrances.is_empty() or (taken + [spot]).all(it => plain_walk(fewest, it) is not none)
  })
}
