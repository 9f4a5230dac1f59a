// Turning an exhibit up. The warning before a move is tested in placing.tests.
import calls { Edit }
import tasks
import server/scenarios { TestClient }
import ../share/exhibit { Details }
import ../share/square { at }
import ./account { joined }
import ./exhibits
import ./main { play }
import ./news
import ./placing { Move, built, placed }

with scenarios

const drum = Details { name: "Drum", noise: 0, tolerance: 30 }

// Ann's Dishes is on C2, and Bo's Drum is five squares from it, on H2.
pub data Pair { ann: TestClient, bo: TestClient, dishes_id: Text, drum_id: Text }

pub fn dishes_and_drum(noise: Points = 0) -> Pair {
  (ann, bo) = (joined("ann"), joined("bo"))
  drum_id = placed(bo, "Drum", "H2", noise, tolerance: 30)
  Pair { ann, bo, dishes_id: placed(ann, "Dishes", "C2", noise: 1, tolerance: 3), drum_id }
}

// What's saved of a builder's oldest exhibit.
fn first_of(builder: TestClient) -> Details { builder.send(Server.exhibits.mine())[0].details }

test "an edit that turns an exhibit up is saved only if it lists everyone that it would bother" {
  play(() => {
    Pair { ann, bo, dishes_id, drum_id } = dishes_and_drum()
    harp_id = placed(ann, "Harp", "H9", tolerance: 1)
    louder = Details { name: "Big Drum", noise: 9, tolerance: 7 }
    change = Edit.of(drum, louder)
    headlines = bo.send(Server.news.latest())
    expect bo.send(Server.exhibits.update(drum_id, change)) fails e
      and e.message == "At 9, Drum would now bother Dishes, so your edit hasn't been saved."
    expect bo.send(Server.exhibits.update(drum_id, change, [dishes_id])) fails e
      and e.message == "At 9, Drum would now bother Harp, so your edit hasn't been saved."
    expect first_of(bo) == drum and bo.send(Server.news.latest()) == headlines

    _ = bo.send(Server.exhibits.update(drum_id, change, [harp_id, "one that has gone", dishes_id]))
    expect first_of(bo) == louder
  })
}

test "an exhibit's old score doesn't count against its new one" {
  play(() => {
    Pair { bo, drum_id, .. } = dishes_and_drum(noise: 7)
    _ = bo.send(Server.exhibits.update(drum_id, Edit.of(first_of(bo), Details {
      ..drum,
      noise: 8,
    })))
  })
}

test "a score can be lowered or kept, whoever is still drowned out" {
  play(() => {
    Pair { bo, drum_id, .. } = dishes_and_drum(noise: 20)
    wanted = Details { name: "Gong", noise: each(19, 20), tolerance: 0 }
    expect bo.send(Server.exhibits.update(drum_id, Edit.of(first_of(bo), wanted))) == wanted
  })
}

test "a screen that's out of date can't pass off a rise as a fall" {
  play(() => {
    Pair { bo, drum_id, .. } = dishes_and_drum()
    change = Edit.of(Details { ..drum, noise: 99 }, Details { ..drum, noise: 40 })
    expect bo.send(Server.exhibits.update(drum_id, change)) fails e
      and e.code == "changed_elsewhere"
  })
}

test "of two edits and a move at once, any two of which would drown an exhibit out, one is saved" {
  play(() => {
    Pair { bo, drum_id, .. } = dishes_and_drum()
    cy = joined("cy")
    (fan_id, bell_id) = (placed(cy, "Fan", "C4"), built(cy, "Bell", noise: 3))
    (drum_up, fan_up) = (
      Edit.of(drum, Details { ..drum, noise: 7 }),
      Edit.of(first_of(cy), Details { ..first_of(cy), noise: 4 }),
    )
    simulate(only: [], () => {
      replies = tasks.map_index(3, i => match i {
        0 => bo.post_call(Server.exhibits.update(drum_id, drum_up))
        1 => cy.post_call(Server.exhibits.update(fan_id, fan_up))
        else => cy.post_call(Server.placing.move(bell_id, Move { from: none, to: at("C1") }))
      })

      expect replies.count(reply => reply.status() < 300) == 1
      expect replies.count(reply => reply.contains("would now bother Dishes")) == 2
    })
  })
}

test "an edit can list a warning for every square of the largest floor, and no more" {
  play(() => {
    Pair { bo, drum_id, .. } = dishes_and_drum()
    count = each(520, 521)
    ids = List.filled(count, `"x"`).join(",")
    details = `{"name":"Drum","noise":0,"tolerance":30}`
    change = "\{\"was\":{details},\"now\":{details}}"
    body = "\{\"id\":\"{drum_id}\",\"change\":{change},\"warned_of\":[{ids}]}"
    expect bo.post("/_calls/exhibits/update", body).status() == if count == 520 { 200 } else { 400 }
  })
}
