import tasks
import test_tabs { BrowserTab, css }
import server/scenarios { TestClient, anonymous, becomes_true, wait }
import ../share/square { at }
import ./main { play }
import ./setup/accounts { joined, signed_in }
import ./setup/galleries { dishes_and_drum }
import ./setup/requests { built, move_exhibit, onto, placed, places }
import ./setup/tabs { label_of, on_plan }

with scenarios

test "a builder places an exhibit, moves it and takes it off, which frees each square" {
  play(() => {
    (ann, bo) = (joined("ann"), joined("bo"))
    (drum, bell) = (built(ann, "Drum"), built(bo, "Bell"))
    ann.send(Server.placing.move(drum, onto("A1")))
    move_exhibit(ann, drum, "A1", "T12")
    bo.send(Server.placing.move(bell, onto("A1")))
    expect places(ann) == ["T12"] and places(bo) == ["A1"]

    ann.send(Server.placing.take_off(drum, at("T12")))
    move_exhibit(bo, bell, "A1", "T12")
    expect places(ann) == ["workshop"] and places(bo) == ["T12"]
  })
}

test "nobody else can move an exhibit, not even an admin" {
  play(() => {
    ann = joined("ann")
    drum = built(ann, "Drum")
    ann.send(Server.placing.move(drum, onto("A1")))
    shove = Server.placing.move(drum, Move { from: at("A1"), to: at("B1") })
    for other in [joined("bo"), signed_in("admin")] {
      expect other.send(shove) fails e and e.message == "Only its builder can change that exhibit."
      expect other.send(Server.placing.take_off(drum, at("A1"))) fails e and e.kind is :forbidden
    }

    expect anonymous().send(shove) fails e and e.kind is :signed_out
    expect places(ann) == ["A1"]
  })
}

test "a square that's taken or outside the gallery is refused" {
  play(() => {
    ann = joined("ann")
    (drum, bell) = (built(ann, "Drum"), built(ann, "Bell"))
    ann.send(Server.placing.move(drum, onto("C4")))
    expect ann.send(Server.placing.move(bell, onto("C4"))) fails e
      and e.message == "Another exhibit has taken C4."
    for outside in ["U1", "A13"] {
      expect ann.send(Server.placing.move(bell, onto(outside))) fails e
        and e.message == "{outside} is outside the gallery."
    }
  })
}

test "a screen that's out of date can't undo a later move" {
  play(() => {
    ann = joined("ann")
    drum = built(ann, "Drum")
    ann.send(Server.placing.move(drum, onto("C4")))
    expect ann.send(Server.placing.move(drum, onto("A1"))) fails e
      and e.message == "Drum has been moved to C4 since you saw it."
    expect ann.send(Server.placing.take_off(drum, at("A1"))) fails e and e.kind is :invalid
    expect places(ann) == ["C4"]
  })
}

test "four builders race for one square, and exactly one gets it" {
  play(() => {
    builders = ["ann", "bo", "cy", "di"].map(name => joined(name))
    ids = builders.map(builder => built(builder, "Drum"))
    simulate(only: [], () => {
      replies =
        tasks.map_index(4, i => builders[i].post_call(Server.placing.move(ids[i], onto("C4"))))
      expect replies.count(reply => reply.contains("Another exhibit has taken C4.")) == 3
    })

    expect builders.count(builder => places(builder) == ["C4"]) == 1
  })
}

test "a builder may bother a neighbor, but only one that they were warned of" {
  play(() => {
    (ann, bo) = (joined("ann"), joined("bo"))
    (ear, drum) = (built(ann, "Ear", tolerance: 2), built(bo, "Drum", noise: 6))
    ann.send(Server.placing.move(ear, onto("A1")))
    expect bo.send(Server.placing.move(drum, onto("D1"))) fails e
      and e.message == "On D1, Drum would now bother Ear, so it hasn't been moved."
    bo.send(Server.placing.move(drum, Move { ..onto("D1"), warned_of: [ear] }))

    // Its noise from D1 doesn't count against it on E1.
    move_exhibit(bo, drum, "D1", "E1")
  })
}

test "a move can list a warning for every square of the largest floor, and no more" {
  play(() => {
    ann = joined("ann")
    count = each(520, 521)
    ids = List.filled(count, `"x"`).join(",")
    wanted = `{"from":null,"to":{"column":0,"row":0},"warned_of":[` + ids + "]}"
    reply =
      ann.post("/_calls/placing/move", "\{\"id\":\"{built(ann, "Drum")}\",\"wanted\":{wanted}}")
    expect reply.status() == if count == 520 { 200 } else { 400 }
  })
}

test "of two moves at once that would only drown an exhibit out together, one is stopped" {
  play(() => {
    (ann, builders) = (joined("ann"), [joined("bo"), joined("cy")])
    ann.send(Server.placing.move(built(ann, "Ear", tolerance: 3), onto("E1")))
    ids = builders.map(builder => built(builder, "Drum", noise: 6))
    moves = [onto("A1"), onto("I1")]
    simulate(only: [], () => {
      replies =
        tasks.map_index(2, i => builders[i].post_call(Server.placing.move(ids[i], moves[i])))
      expect replies.count(reply => reply.contains("would now bother Ear")) == 1
    })

    expect builders.count(builder => places(builder) == ["workshop"]) == 1
  })
}

test "a move is made once, even if the server crashes or its disk fails" {
  play(() => {
    ann = joined("ann")
    moving = Server.placing.move(built(ann, "Drum"), onto("C4"))
    same_call = ann.with_header("idempotency-key", "first-move")
    _ = simulate(() => same_call.post_call(moving))
    same_call.send(moving)
    expect places(ann) == ["C4"]
  })
}

// ## Through the page

// Returns Bo's tab, with his drum selected in his workshop. From up to 3 squares away it would
// bother Ann's ear on A1, and from up to 5 it would be drowned out by that.
fn choosing_a_square(ann: TestClient, bo: TestClient) -> BrowserTab {
  _ = placed(ann, "Ear", "A1", noise: 7, tolerance: 2)
  bo.open_tab("/?selected={built(bo, "Drum", noise: 6, tolerance: 1)}")
}

test "a builder sees the free squares where their exhibit would bother nobody" with test_tabs {
  play(() => {
    tab = choosing_a_square(joined("ann"), joined("bo"))
    expect tab.is_visible(
      "It would bother nobody on 230 free squares. It would be drowned out itself on 11."
    )
    expect tab.count(css(".square .good")) == 219 and tab.count(css(".square .too_loud")) == 11
    expect label_of(tab, "D1") == "D1: noise 4"
    expect tab.texts(css(".square .too_loud")).join(" ") == "3 2 3 2 3 2 3 2 3 2 2"
    expect label_of(tab, "F1") == "F1: noise 2, would hear 2, bothers nobody, but too loud for it"
    expect label_of(tab, "G1") == "G1: noise 1, would hear 1, bothers nobody"
  })
}

test "an offered square shows what the exhibit would hear there, which leaves out its own noise"
    with test_tabs {
  play(() => {
    pair = dishes_and_drum(noise: 8)
    _ = placed(joined("cy"), "Fan", "L2", noise: 6, tolerance: 99)
    tab = pair.bo.open_tab("/")
    expect tab.texts(on_plan("I2")) == ["10"]

    tab.click(on_plan("H2"))
    expect tab.texts(on_plan("I2")) == ["3"]
    expect label_of(tab, "I2") == "I2: noise 10, would hear 3, bothers nobody"
    expect tab.is_visible("The number in each is what Drum would hear there.")

    // An offer shows even a 0, and a square that isn't offered still shows all of its noise.
    expect tab.texts(on_plan("T12")) == ["0"] and tab.texts(on_plan("G2")) == ["8"]
    tab.click(on_plan("I2"))
    expect tab.is_visible("It would hear 3") and tab.texts(on_plan("J2")) == ["4"]
  })
}

test "an exhibit that's too loud for any square says so" with test_tabs {
  play(() => {
    ann = joined("ann")
    _ = placed(ann, "Ear", "A1")
    tab = ann.open_tab("/?selected={built(ann, "Jet", noise: 99)}")
    expect tab.is_visible("There's no free square where it would bother nobody.")
  })
}

test "trying a square shows what would happen, and saves nothing until it's confirmed"
    with test_tabs {
  play(() => {
    bo = joined("bo")
    tab = choosing_a_square(joined("ann"), bo)
    tab.click(on_plan("D1"))
    expect tab.is_visible("On D1 it would bother ann's Ear.") and tab.is_visible("It would hear 4")
    expect label_of(tab, "A1") == "A1: Ear hears 3 and tolerates 2"
    expect tab.count(css(".leaving")) == 0  // It's in a workshop, so it leaves no square.
    tab.click("Cancel")
    expect label_of(tab, "A1") == "A1: Ear hears 0 and tolerates 2" and places(bo) == ["workshop"]

    tab.click(on_plan("G1"))
    tab.click("Place on G1")
    expect places(bo) == ["G1"] and tab.is_visible("It hears 1")
    expect tab.is_visible("It would bother nobody on 229 free squares.")
    tab.click(on_plan("B1"))
    expect tab.count(css(".square .mine")) == 1  // The preview leaves no copy on G1.
    tab.click("Move to B1 anyway")
    expect places(bo) == ["B1"] and tab.is_visible("2 of 2 exhibits drowned out")
  })
}

test "a preview marks the square that the exhibit is leaving, until it ends" with test_tabs {
  play(() => {
    pair = dishes_and_drum(noise: 8)
    tab = pair.bo.open_tab("/?selected={pair.drum_id}")
    expect tab.count(css(".leaving")) == 0
    for ending in ["Cancel", "Move to I2"] {
      tab.click(on_plan("I2"))
      expect label_of(tab, "H2") == "H2: noise 7, the square that it's leaving"
      expect tab.count(css(".square .leaving")) == 1
        and tab.is_visible(css("#square-{at("H2").index()} .leaving"))
      expect tab.is_visible("The square that it's leaving")
      tab.click(ending)
      expect tab.count(css(".leaving")) == 0
    }
  })
}

test "a builder is told if the square that they're trying is taken meanwhile" with test_tabs {
  play(() => {
    ann = joined("ann")
    tab = choosing_a_square(ann, joined("bo"))
    tab.click(on_plan("G1"))
    _ = placed(ann, "Harp", "G1")
    expect becomes_true(2s, () => tab.is_visible("G1 isn't free. Pick another square."))
  })
}

test "a slow move that would bother a new neighbor is stopped, and can then be made anyway"
    with test_tabs {
  play(() => {
    (ann, bo) = (joined("ann"), joined("bo"))
    tab = choosing_a_square(ann, bo)
    tab.click(on_plan("M5"))
    tab.set_network(:late_request(2s))
    tab.click("Place on M5")
    _ = placed(ann, "Harp", "M6")
    wait(4s)
    expect tab.has_text(css("body"), "On M5, Drum would now bother Harp")
      and places(bo) == ["workshop"]
    tab.set_network(:ok)
    tab.click("Place on M5 anyway")
    expect places(bo) == ["M5"]
  })
}

test "a move that's on its way is shown where it will land, whatever is pressed" with test_tabs {
  set_time_limit(2m)
  meanwhile = each("escape", "pick", "pick its old square", "drag")
  play(() => {
    bo = joined("bo")
    tab = bo.open_tab("/?selected={placed(bo, "Drum", "A1")}")
    tab.click(on_plan("M5"))
    tab.set_network(:late_request(2s))
    tab.click("Move to M5")
    match meanwhile {
      "escape" => tab.press("escape")
      "pick" => tab.click(on_plan("K7"))
      "pick its old square" => tab.click(on_plan("A1"))
      else => tab.drag(on_plan("M5"), on_plan("K7"))
    }

    expect label_of(tab, "M5") == "M5: Drum hears 0 and tolerates 0"
    expect tab.is_disabled("Cancel")
    wait(4s)
    expect places(bo) == ["M5"] and not tab.is_visible("Preview")
  })
}

test "a slow move doesn't end the preview of another exhibit" with test_tabs {
  play(() => {
    bo = joined("bo")
    _ = (placed(bo, "Drum", "A1"), placed(bo, "Bell", "B1"))
    tab = bo.open_tab("/")
    tab.drag(on_plan("A1"), on_plan("K7"))
    tab.set_network(:late_request(2s))
    tab.click("Move to K7")
    tab.drag(on_plan("B1"), on_plan("M7"))
    wait(4s)
    expect places(bo) == ["K7", "B1"] and tab.is_visible("Move to M7")
  })
}

test "a move whose reply is lost isn't reported as a clash with itself" with test_tabs {
  play(() => {
    bo = joined("bo")
    tab = choosing_a_square(joined("ann"), bo)
    tab.click(on_plan("M5"))
    tab.set_network(:lost_reply(1))
    tab.click("Place on M5")
    expect becomes_true(40s, () => tab.is_visible("Drum is now on M5."))
    expect places(bo) == ["M5"]
  })
}

test "taking an exhibit off the floor ends its preview" with test_tabs {
  play(() => {
    bo = joined("bo")
    tab = bo.open_tab("/?selected={placed(bo, "Drum", "H5")}")
    tab.click(on_plan("K7"))
    tab.click("Take off the floor")
    expect tab.is_visible("Nothing is on the floor yet.")
  })
}
