import ./exhibit { Details, Name, Points }
import ./floor { drawn }
import ./square { at }

// An exhibit whose id is its name.
pub fn standing(name: Name, place: Str, noise: Points, tolerance: Points) -> Placed {
  Placed {
    id: name,
    builder: "Ann",
    details: Details { name, noise, tolerance },
    square: at(place),
  }
}

// Around the partition, the drum is 6 squares from the ear. The bell is 3 from the ear, and 5 from
// the drum.
fn trio(ear_tolerance: Points) -> Soundscape {
  Soundscape(drawn(".#..\n.#..\n....\n...."), [
    standing("Bell", "D3", 5, 4),
    standing("Drum", "A1", 9, 0),
    standing("Ear", "C1", 2, ear_tolerance),
  ])
}

test "an exhibit hears the sum of the others, and not itself" {
  expect trio(5).readings.map(reading => reading.hears) == [4, 0, 3 + 2]
}

test "an exhibit is only drowned out when it's over its tolerance" {
  expect trio(5).readings.map(reading => reading.is_drowned()) == [false, false, false]
  expect trio(4).readings.map(reading => reading.is_drowned()) == [false, false, true]
}

test "a visitor hears every exhibit, and an empty gallery is silent" {
  expect trio(5).level_at(at("C2")) == 3 + 4 + 1
  expect Soundscape(Floor {}, []).level_at(at("C2")) == 0
}

test "shares are listed loudest first, without those that fade on the way" {
  scape = trio(5)
  sources = scape.shares_to(scape.readings[2])
  expect sources.map(it => "{it.from.id} {it.amount} {it.steps()} {it.is_detoured()}")
    == ["Drum 3 6 true", "Bell 2 3 false"]
  expect scape.shares_from("Drum").map(it => "{it.to.exhibit.id} {it.amount}")
    == ["Bell 4", "Ear 3"]
  expect scape.shares_from("Ear").is_empty()
}

test "the shares that are listed for an exhibit add up to what it hears" (
  machines: List<(Square, Points)>,
) {
  var exhibits = List<Placed>()
  for i, (spot, noise) in machines { exhibits.push(standing("{i}", spot.name(), noise, 0)) }
  scape = Soundscape(Floor { width: 26, depth: 20 }, exhibits)
  for reading in scape.readings {
    expect scape.shares_to(reading).sum(share => share.amount) == reading.hears
  }
}
