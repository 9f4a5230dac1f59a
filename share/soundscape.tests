import random
import ./exhibit { Details, Name, Points }
import ./floor { drawn }
import ./noise_rule { distances_from, plain_amount }
import ./square { at }

// An exhibit whose id is its name.
pub fn standing(name: Name, place: Str, noise: Points, tolerance: Points) -> Placed {
  Placed {
    id: name,
    builder: "Ann",
    details: Details { name, noise, tolerance },
    square: at(place),
  }
}

// Around the partition, the drum is 6 squares from the ear. The bell is 3 from the ear, and 5 from
// the drum.
fn trio(ear_tolerance: Points) -> Soundscape {
  Soundscape(drawn(".#..\n.#..\n....\n...."), [
    standing("Bell", "D3", 5, 4),
    standing("Drum", "A1", 9, 0),
    standing("Ear", "C1", 2, ear_tolerance),
  ])
}

test "an exhibit hears the sum of the others, and not itself" {
  expect trio(5).readings.map(reading => reading.hears) == [4, 0, 3 + 2]
}

test "an exhibit is only drowned out when it's over its tolerance" {
  expect trio(5).readings.map(reading => reading.is_drowned()) == [false, false, false]
  expect trio(4).readings.map(reading => reading.is_drowned()) == [false, false, true]
}

test "a visitor hears every exhibit, and an empty gallery is silent" {
  expect trio(5).level_at(at("C2")) == 3 + 4 + 1
  expect Soundscape(Floor {}, []).level_at(at("C2")) == 0
}

test "shares are listed loudest first, without those that fade on the way" {
  scape = trio(5)
  sources = scape.shares_to(scape.readings[2])
  expect sources.map(it => "{it.from.id} {it.amount} {it.steps()} {it.is_detoured()}")
    == ["Drum 3 6 true", "Bell 2 3 false"]
  expect scape.shares_from("Drum").map(it => "{it.to.exhibit.id} {it.amount}")
    == ["Bell 4", "Ear 3"]
  expect scape.shares_from("Ear").is_empty()
}

test "the shares that are listed for an exhibit add up to what it hears" (
  machines: List<(Square, Points)>,
) {
  var exhibits = List<Placed>()
  for i, (spot, noise) in machines { exhibits.push(standing("{i}", spot.name(), noise, 0)) }
  scape = Soundscape(Floor { width: 26, depth: 20 }, exhibits)
  for reading in scape.readings {
    expect scape.shares_to(reading).sum(share => share.amount) == reading.hears
  }
}

// A floor of 6 by 5 that's thick with partitions and exhibits, and the squares that noise can
// cross. Drawn lists would seldom have enough partitions to cause a detour.
fn maze(seed: u32) -> (Soundscape, List<Square>) {
  var rng = random.new(seed), picture = "", passable = List<Square>(), exhibits = List<Placed>()
  for row in 0..5 {
    for column in 0..6 {
      (spot, mark) = (Square { column, row }, "###=....EE"[rng.below(10)])
      picture.push(mark)
      if mark != '#' { passable.push(spot) }
      if mark == 'E' {
        exhibits.push(standing(spot.name(), spot.name(), rng.below(14), rng.below(14)))
      }
    }

    picture.push('\n')
  }

  (Soundscape(drawn(picture), exhibits), passable)
}

test "among partitions, who hears whom and who is drowned out agree with a plain model" (
  seed: u32,
) {
  (scape, passable) = maze(seed)
  for reading in scape.readings {
    here = reading.exhibit
    incoming = scape.exhibits.map(other => (copy other.id, plain_amount(other, here, passable)))
    outgoing = scape.exhibits.map(other => (copy other.id, plain_amount(here, other, passable)))
    expect scape.shares_to(reading).map(it => (copy it.from.id, it.amount)) == audible(incoming)
    expect scape.shares_from(here.id).map(it => (copy it.to.exhibit.id, it.amount))
      == audible(outgoing)
    expect reading.hears == incoming.sum(it => it.1)
    expect reading.is_drowned() == (incoming.sum(it => it.1) > here.details.tolerance)
  }
}

fn audible(amounts: [(Text, Int)]) -> List<(Text, Int)> {
  amounts.filter(it => it.1 > 0).sorted_by(it => -it.1)
}

test "among partitions, each share is drawn and described by a shortest path" (seed: u32) {
  (scape, passable) = maze(seed)
  for share in scape.readings.flat_map(reading => scape.shares_to(reading)) {
    (from, to, path) = (share.from.square, share.to.exhibit.square, scape.path_of(share))
    expect distances_from(from, passable).get(to) == share.steps()
    expect path.first() == from and path.last() == to and path.size == share.steps() + 1
    expect path.all(spot => passable.has(spot))
    for i in 1..path.size { expect path[i - 1].distance_to(path[i]) == 1 }
    straight = (from.column - to.column).abs() + (from.row - to.row).abs()
    expect share.is_detoured() == (share.steps() > straight)
  }
}

test "a good part of the mazes have a detour" {
  var detoured = 0
  for seed in 0..40 {
    scape = maze(u32(seed)).0
    if scape.readings.any(it => scape.shares_to(it).any(share => share.is_detoured())) {
      detoured += 1
    }
  }

  expect detoured >= 10
}
