// Swapping two of a builder's exhibits.
import calls { Edit, Seen }
import tasks
import server/scenarios { TestClient, anonymous }
import ../share/square { at }
import ./account { joined, signed_in }
import ./design { sized, stroke_over }
import ./exhibits
import ./gallery
import ./main { play }
import ./news { headlines }
import ./placing { Move, Sighting, built, placed, places, sighted }

with scenarios

data Hall {
  admin: TestClient,
  ann: TestClient,
  bo: TestClient,
  drum: Sighting,
  dishes: Sighting,
  harp_id: Text,
  fan: Sighting,
}

// An 8 by 5 floor with an entrance on A1. Ann has Drum on B2, Dishes on G4 and Harp in her
// workshop, and Bo has Fan on H2.
fn small_hall() -> Hall {
  (admin, ann, bo) = (signed_in("admin"), joined("ann"), joined("bo"))
  _ = admin.send(Server.design.resize(Edit.of(sized(20, 12), sized(8, 5))))
  _ = admin.send(Server.design.paint(stroke_over("A1", :entrance)))
  drum = sighted(ann, "Drum", "B2", noise: 9, tolerance: 20)
  dishes = sighted(ann, "Dishes", "G4", noise: 1, tolerance: 8)
  harp_id = built(ann, "Harp", tolerance: 20)
  fan = sighted(bo, "Fan", "H2", noise: 4, tolerance: 10)
  Hall { admin, ann, bo, drum, dishes, harp_id, fan }
}

fn Hall.move(self, exhibit: Sighting, to: Str) {
  @ann.send(Server.placing.move(exhibit.id, Move { from: exhibit.square, to: at(to) }))
}

fn Hall.delete(self, exhibit: Sighting) {
  own = @ann.send(Server.exhibits.mine()).first_where(it => it.id == exhibit.id)
  @ann.send(Server.exhibits.delete(Seen.of(own else panic("it's Ann's"))))
}

// Sends a swap that has to be refused and to change nothing, and returns why.
fn Hall.refusal(
  self,
  sender: TestClient,
  one: Sighting,
  other: Sighting,
  warned_of: [Text] = [],
) -> Text {
  before = (@bo.send(Server.gallery.plan()), places(@ann), @bo.send(Server.news.latest()))
  sender.send(Server.placing.swap(one, other, warned_of)) catch e {
    expect (@bo.send(Server.gallery.plan()), places(@ann), @bo.send(Server.news.latest())) == before
    return "{e.message}"
  }

  panic("the swap was made")
}

const swap_news = "ann swapped Drum and Dishes, now on G4 and B2"

test "a swap trades two squares, and makes one line of news" {
  play(() => {
    Hall { ann, bo, drum, dishes, .. } = small_hall()
    earlier = headlines(bo)
    ann.send(Server.placing.swap(drum, Sighting { ..dishes, name: "Not its name" }))
    expect places(ann) == ["G4", "B2", "workshop"] and places(bo) == ["H2"]
    expect headlines(bo)[0] == swap_news and headlines(bo)[1..] == earlier
  })
}

test "only two different exhibits of one's own, both on the floor, can be swapped" {
  play(() => {
    hall = small_hall()
    Hall { admin, ann, bo, drum, dishes, harp_id, fan } = hall
    harp = Sighting { id: harp_id, name: "Harp", square: at("C2") }
    not_theirs = "Only its builder can change that exhibit."
    for (one, other) in [(drum, fan), (fan, drum)] {
      expect hall.refusal(ann, one, other) == not_theirs
    }

    for (one, other) in [(drum, harp), (harp, drum)] {
      expect hall.refusal(ann, one, other) == "Harp has been moved off the floor since you saw it."
    }

    expect hall.refusal(ann, drum, drum) == "An exhibit can't be swapped with itself."
    for stranger in [bo, admin] { expect hall.refusal(stranger, drum, dishes) == not_theirs }
    expect anonymous().send(Server.placing.swap(drum, dishes)) fails e and e.kind is :signed_out
  })
}

test "a swap from a screen that's out of date names the one that has gone, or the selected one" {
  play(() => {
    hall = small_hall()
    Hall { ann, drum, dishes, .. } = hall
    hall.move(dishes, "F5")
    dishes_moved = "Dishes has been moved to F5 since you saw it."
    expect hall.refusal(ann, drum, dishes) == dishes_moved
    expect hall.refusal(ann, dishes, drum) == dishes_moved
    expect places(ann) == ["B2", "F5", "workshop"]

    hall.delete(drum)
    expect hall.refusal(ann, drum, dishes) == "Drum is no longer there."
    expect hall.refusal(ann, dishes, drum) == dishes_moved
    expect hall.refusal(ann, Sighting { ..dishes, square: at("F5") }, drum)
      == "Drum is no longer there."
  })
}

test "a swap may bother other exhibits, but only those that its builder was warned of" {
  play(() => {
    hall = small_hall()
    Hall { ann, bo, drum, dishes, .. } = hall

    // Each would hear 8 of the drum, and the ear hears 2 of the fan as well.
    (ear, mic) = (placed(bo, "Ear", "H4", tolerance: 9), placed(bo, "Mic", "G5", tolerance: 7))
    expect hall.refusal(ann, drum, dishes)
      == "Swapping Drum and Dishes would now bother Ear, so neither has been moved."
    expect hall.refusal(ann, dishes, drum, [ear])
      == "Swapping Dishes and Drum would now bother Mic, so neither has been moved."
    ann.send(Server.placing.swap(drum, dishes, [mic, "one that has gone", ear]))
    expect places(ann) == ["G4", "B2", "workshop"]
  })
}

test "of a swap and a change to either exhibit at once, just one is made, and whole" {
  rival = each("swap", "move", "take off")
  play(() => {
    Hall { ann, bo, drum, dishes, .. } = small_hall()
    earlier = headlines(bo)
    simulate(only: [], () => {
      replies = tasks.map_index(2, i => match (i, rival) {
        (0, _) => ann.post_call(Server.placing.swap(drum, dishes))
        (_, "swap") => ann.post_call(Server.placing.swap(dishes, drum))
        (_, "move") =>
          ann.post_call(Server.placing.move(dishes.id, Move { from: at("G4"), to: at("F5") }))
        else => ann.post_call(Server.placing.take_off(drum.id, at("B2")))
      })

      expect replies.count(reply => reply.status() < 300) == 1
      expect replies.count(reply => reply.contains("since you saw it")) == 1
      expect places(ann).join(" ") == match (replies[0].status() < 300, rival) {
        (true, _) | (_, "swap") => "G4 B2 workshop"
        (_, "move") => "B2 F5 workshop"
        else => "workshop G4 workshop"
      }
    })

    expect headlines(bo)[1..] == earlier
  })
}

test "nobody can take either square while a swap is being made" {
  play(() => {
    Hall { ann, bo, drum, dishes, .. } = small_hall()
    bells = [built(bo, "Bell", tolerance: 99), built(bo, "Gong", tolerance: 99)]
    simulate(only: [], () => {
      replies = tasks.map_index(3, i => match i {
        0 => bo.post_call(Server.placing.move(bells[0], Move { from: none, to: at("B2") }))
        1 => ann.post_call(Server.placing.swap(drum, dishes))
        else => bo.post_call(Server.placing.move(bells[1], Move { from: none, to: at("G4") }))
      })

      expect replies.count(reply => reply.contains("Another exhibit has taken")) == 2
    })

    expect places(ann) == ["G4", "B2", "workshop"] and places(bo) == ["H2", "workshop", "workshop"]
  })
}

test "a swap moves both or neither, and only once, even if the server crashes or its disk fails" {
  play(() => {
    Hall { ann, bo, drum, dishes, .. } = small_hall()
    swapping = Server.placing.swap(drum, dishes)
    same_call = ann.with_header("idempotency-key", "first-swap")
    _ = simulate(() => same_call.post_call(swapping))
    is_made = headlines(bo).has(swap_news)
    expect places(ann).join(" ") == if is_made { "G4 B2 workshop" } else { "B2 G4 workshop" }
    same_call.send(swapping)
    expect places(ann) == ["G4", "B2", "workshop"]
      and headlines(bo).count(line => line == swap_news) == 1
  })
}
