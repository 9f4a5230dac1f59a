// Turning an exhibit up. The warning before a move is tested in placing.tests.
import calls { Edit }
import tasks
import test_tabs { BrowserTab, css }
import server/scenarios { TestClient, becomes_true, wait }
import ../share/exhibit { Details }
import ../share/square { at }
import ./exhibits
import ./main { play }
import ./news
import ./placing { Move }
import ./setup/accounts { joined }
import ./setup/galleries { Pair, dishes_and_drum }
import ./setup/requests { built, placed }
import ./setup/tabs { label_of, on_plan }

with scenarios

const drum = Details { name: "Drum", noise: 0, tolerance: 30 }

// What's saved of a builder's oldest exhibit.
fn first_of(builder: TestClient) -> Details { builder.send(Server.exhibits.mine())[0].details }

test "an edit that turns an exhibit up is saved only if it lists everyone that it would bother" {
  play(() => {
    Pair { ann, bo, dishes_id, drum_id } = dishes_and_drum()
    harp_id = placed(ann, "Harp", "H9", tolerance: 1)
    louder = Details { name: "Big Drum", noise: 9, tolerance: 7 }
    change = Edit.of(drum, louder)
    headlines = bo.send(Server.news.latest())
    expect bo.send(Server.exhibits.update(drum_id, change)) fails e
      and e.message == "At 9, Drum would now bother Dishes, so your edit hasn't been saved."
    expect bo.send(Server.exhibits.update(drum_id, change, [dishes_id])) fails e
      and e.message == "At 9, Drum would now bother Harp, so your edit hasn't been saved."
    expect first_of(bo) == drum and bo.send(Server.news.latest()) == headlines

    _ = bo.send(Server.exhibits.update(drum_id, change, [harp_id, "one that has gone", dishes_id]))
    expect first_of(bo) == louder
  })
}

test "an exhibit's old score doesn't count against its new one" {
  play(() => {
    Pair { bo, drum_id, .. } = dishes_and_drum(noise: 7)
    _ = bo.send(Server.exhibits.update(drum_id, Edit.of(first_of(bo), Details {
      ..drum,
      noise: 8,
    })))
  })
}

test "a score can be lowered or kept, whoever is still drowned out" {
  play(() => {
    Pair { bo, drum_id, .. } = dishes_and_drum(noise: 20)
    wanted = Details { name: "Gong", noise: each(19, 20), tolerance: 0 }
    expect bo.send(Server.exhibits.update(drum_id, Edit.of(first_of(bo), wanted))) == wanted
  })
}

test "a screen that's out of date can't pass off a rise as a fall" {
  play(() => {
    Pair { bo, drum_id, .. } = dishes_and_drum()
    change = Edit.of(Details { ..drum, noise: 99 }, Details { ..drum, noise: 40 })
    expect bo.send(Server.exhibits.update(drum_id, change)) fails e
      and e.code == "changed_elsewhere"
  })
}

test "of two edits and a move at once, any two of which would drown an exhibit out, one is saved" {
  play(() => {
    Pair { bo, drum_id, .. } = dishes_and_drum()
    cy = joined("cy")
    (fan_id, bell_id) = (placed(cy, "Fan", "C4"), built(cy, "Bell", noise: 3))
    (drum_up, fan_up) = (
      Edit.of(drum, Details { ..drum, noise: 7 }),
      Edit.of(first_of(cy), Details { ..first_of(cy), noise: 4 }),
    )
    simulate(only: [], () => {
      replies = tasks.map_index(3, i => match i {
        0 => bo.post_call(Server.exhibits.update(drum_id, drum_up))
        1 => cy.post_call(Server.exhibits.update(fan_id, fan_up))
        else => cy.post_call(Server.placing.move(bell_id, Move { from: none, to: at("C1") }))
      })

      expect replies.count(reply => reply.status() < 300) == 1
      expect replies.count(reply => reply.contains("would now bother Dishes")) == 2
    })
  })
}

test "an edit can list a warning for every square of the largest floor, and no more" {
  play(() => {
    Pair { bo, drum_id, .. } = dishes_and_drum()
    count = each(520, 521)
    ids = List.filled(count, `"x"`).join(",")
    details = `{"name":"Drum","noise":0,"tolerance":30}`
    change = "\{\"was\":{details},\"now\":{details}}"
    body = "\{\"id\":\"{drum_id}\",\"change\":{change},\"warned_of\":[{ids}]}"
    expect bo.post("/_calls/exhibits/update", body).status() == if count == 520 { 200 } else { 400 }
  })
}

// ## Through the page

// Returns Bo's tab, with the form for his Drum open.
fn editing_drum(pair: Pair) -> BrowserTab {
  tab = pair.bo.open_tab("/?selected={pair.drum_id}")
  tab.click("Edit")
  tab
}

// Types a score, and returns the form's warning, or "" if it has none.
fn warning_at(tab: BrowserTab, score: Str) -> Text {
  tab.type(css("#noise"), score)
  warning = tab.texts(css("dialog .alert")).join("")
  expect tab.texts(css("dialog footer button"))
    == ["Cancel", if warning == "" { "Save" } else { "Save anyway" }]
  warning
}

test "a builder is warned before turning an exhibit up, and can cancel or go ahead" with test_tabs {
  play(() => {
    pair = dishes_and_drum()
    tab = editing_drum(pair)
    expect warning_at(tab, "8") == ""
    tab.click("Save")
    expect label_of(tab, "C2") == "C2: Dishes hears 3 and tolerates 3"

    tab.click("Edit")
    expect warning_at(tab, "9") == "At 9 it would bother ann's Dishes."
    tab.click("Cancel")
    expect first_of(pair.bo).noise == 8

    tab.click("Edit")
    expect tab.value(css("#noise")) == "8" and warning_at(tab, "9") != ""
    tab.click("Save anyway")
    expect label_of(tab, "C2") == "C2: Dishes hears 4 and tolerates 3"
    expect tab.texts(css(".square .excess")) == ["+1"]
  })
}

test "lowering or keeping a score has no warning, though a neighbor is still drowned out"
    with test_tabs {
  play(() => {
    pair = dishes_and_drum(noise: 20)
    tab = editing_drum(pair)
    expect label_of(tab, "C2") == "C2: Dishes hears 15 and tolerates 3"
    for (field, typed) in [
      (css("#noise"), "12"), (Text("Name"), "Gong"), (css("#tolerance"), "5"),
    ] {
      tab.type(field, typed)
      expect tab.count(css("dialog .alert")) == 0
      tab.click("Save")
      tab.click("Edit")
    }

    expect first_of(pair.bo) == Details { name: "Gong", noise: 12, tolerance: 5 }
    expect label_of(tab, "C2") == "C2: Dishes hears 7 and tolerates 3"
    expect warning_at(tab, "13") == "At 13 it would bother ann's Dishes."
  })
}

test "a neighbor that's already drowned out is in the warning only if the noise would reach it"
    with test_tabs {
  play(() => {
    cy = joined("cy")
    _ = placed(cy, "Fan", "C4", noise: 9, tolerance: 99)
    tab = editing_drum(dishes_and_drum())
    expect label_of(tab, "C2") == "C2: Dishes hears 7 and tolerates 3"
    expect warning_at(tab, "5") == ""
    expect warning_at(tab, "6") == "At 6 it would bother ann's Dishes."
  })
}

test "a slow edit that would bother a neighbor by then is refused whole, and can be saved anyway"
    with test_tabs {
  play(() => {
    (pair, cy) = (dishes_and_drum(), joined("cy"))
    tab = editing_drum(pair)
    tab.type("Name", "Big Drum")
    expect warning_at(tab, "8") == ""
    tab.set_network(:late_request(2s))
    tab.click("Save")
    _ = placed(cy, "Fan", "C3", noise: 2, tolerance: 99)
    wait(4s)
    expect tab.has_text(css("dialog"), "At 8, Drum would now bother Dishes")
    expect first_of(pair.bo) == drum
    expect tab.value("Name") == "Big Drum" and tab.value(css("#noise")) == "8"

    tab.set_network(:ok)
    tab.click("Save anyway")
    expect first_of(pair.bo) == Details { ..drum, name: "Big Drum", noise: 8 }
    expect label_of(tab, "C2") == "C2: Dishes hears 4 and tolerates 3"
  })
}

test "an edit in a workshop has no warning, but is refused if the exhibit is placed meanwhile"
    with test_tabs {
  is_placed_meanwhile = each(false, true)
  play(() => {
    pair = dishes_and_drum()
    pair.bo.send(Server.placing.take_off(pair.drum_id, at("H2")))
    tab = editing_drum(pair)
    expect warning_at(tab, "99") == ""
    tab.set_network(:late_request(2s))
    tab.click("Save")
    if is_placed_meanwhile {
      pair.bo.send(Server.placing.move(pair.drum_id, Move { from: none, to: at("H2") }))
    }

    wait(4s)
    expect first_of(pair.bo).noise == if is_placed_meanwhile { 0 } else { 99 }
    expect tab.has_text(css("body"), "At 99, Drum would now bother Dishes") == is_placed_meanwhile
    expect tab.is_visible("Save anyway") == is_placed_meanwhile
  })
}

test "the warning names three and counts the rest, and saving anyway covers them all"
    with test_tabs {
  play(() => {
    pair = dishes_and_drum()
    for row in 5..=8 { _ = placed(pair.ann, "Harp {row}", "T{row}") }
    tab = editing_drum(pair)
    tab.type("Name", "")
    expect warning_at(tab, "") == "" and warning_at(tab, "100") == ""
    expect warning_at(tab, "17")
      == "At 17 it would bother ann's Dishes, ann's Harp 5, ann's Harp 6."
    expect warning_at(tab, "40")
      == "At 40 it would bother ann's Dishes, ann's Harp 5, ann's Harp 6 and 2 more."
    tab.type("Name", "Drum")
    tab.click("Save anyway")
    expect tab.is_visible("5 of 6 exhibits drowned out")
  })
}

test "the warning is from the square that the exhibit is on, and not one that it's being tried on"
    with test_tabs {
  play(() => {
    pair = dishes_and_drum()
    tab = pair.bo.open_tab("/?selected={pair.drum_id}")
    tab.click(on_plan("T12"))
    tab.click("Edit")
    expect warning_at(tab, "9") == "At 9 it would bother ann's Dishes."
  })
}

test "a fall becomes a rise, with a warning, if the score is meanwhile set lower still"
    with test_tabs {
  play(() => {
    pair = dishes_and_drum(noise: 20)
    tab = editing_drum(pair)
    expect warning_at(tab, "12") == ""
    _ = pair.bo.send(Server.exhibits.update(pair.drum_id, Edit.of(first_of(pair.bo), drum)))
    expect becomes_true(2s, () => tab.is_visible("At 12 it would bother ann's Dishes."))
  })
}
