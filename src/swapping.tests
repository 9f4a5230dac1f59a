// Swapping two of a builder's exhibits.
import tasks
import test_tabs { BrowserTab, css }
import server/scenarios { TestClient, anonymous, becomes_true, kill, start, wait }
import ../share/square { at }
import ./gallery
import ./main { play }
import ./news
import ./placing { Move, Sighting }
import ./setup/galleries { Hall, small_hall }
import ./setup/requests {
  built, delete_exhibit, headlines, move_exhibit, onto, paint_over, placed, places,
}
import ./setup/tabs { label_of, on_plan }

with scenarios

// Ann's Drum and Dishes, as she saw them at the start of the small hall.
fn first_seen(hall: Hall) -> (Sighting, Sighting) {
  (
    Sighting { id: hall.drum, name: "Drum", square: at("B2") },
    Sighting { id: hall.dishes, name: "Dishes", square: at("G4") },
  )
}

// Sends a swap that has to be refused and to change nothing, and returns why.
fn refusal(
  hall: Hall,
  sender: TestClient,
  one: Sighting,
  other: Sighting,
  warned_of: [Text] = [],
) -> Text {
  Hall { ann, bo, .. } = hall
  before = (bo.send(Server.gallery.plan()), places(ann), bo.send(Server.news.latest()))
  sender.send(Server.placing.swap(one, other, warned_of)) catch e {
    expect (bo.send(Server.gallery.plan()), places(ann), bo.send(Server.news.latest())) == before
    return "{e.message}"
  }

  panic("the swap was made")
}

const swap_news = "ann swapped Drum and Dishes, now on G4 and B2"

test "a swap trades two squares, and makes one line of news" {
  play(() => {
    hall = small_hall()
    Hall { ann, bo, .. } = hall
    (drum, dishes) = first_seen(hall)
    earlier = headlines(bo)
    ann.send(Server.placing.swap(drum, Sighting { ..dishes, name: "Not its name" }))
    expect places(ann) == ["G4", "B2", "workshop"] and places(bo) == ["H2"]
    expect headlines(bo)[0] == swap_news and headlines(bo)[1..] == earlier
  })
}

test "only two different exhibits of one's own, both on the floor, can be swapped" {
  play(() => {
    hall = small_hall()
    Hall { admin, ann, bo, .. } = hall
    (drum, dishes) = first_seen(hall)
    fan = Sighting { id: hall.fan, name: "Fan", square: at("H2") }
    harp = Sighting { id: hall.harp, name: "Harp", square: at("C2") }
    not_theirs = "Only its builder can change that exhibit."
    for (one, other) in [(drum, fan), (fan, drum)] {
      expect refusal(hall, ann, one, other) == not_theirs
    }

    for (one, other) in [(drum, harp), (harp, drum)] {
      expect refusal(hall, ann, one, other) == "Harp has been moved off the floor since you saw it."
    }

    expect refusal(hall, ann, drum, drum) == "An exhibit can't be swapped with itself."
    for stranger in [bo, admin] { expect refusal(hall, stranger, drum, dishes) == not_theirs }
    expect anonymous().send(Server.placing.swap(drum, dishes)) fails e and e.kind is :signed_out
  })
}

test "a swap from a screen that's out of date names the one that has gone, or the selected one" {
  play(() => {
    hall = small_hall()
    Hall { ann, .. } = hall
    (drum, dishes) = first_seen(hall)
    move_exhibit(ann, dishes.id, "G4", "F5")
    dishes_moved = "Dishes has been moved to F5 since you saw it."
    expect refusal(hall, ann, drum, dishes) == dishes_moved
    expect refusal(hall, ann, dishes, drum) == dishes_moved
    expect places(ann) == ["B2", "F5", "workshop"]

    delete_exhibit(ann, drum.id)
    expect refusal(hall, ann, drum, dishes) == "Drum is no longer there."
    expect refusal(hall, ann, dishes, drum) == dishes_moved
    expect refusal(hall, ann, Sighting { ..dishes, square: at("F5") }, drum)
      == "Drum is no longer there."
  })
}

test "a swap may bother other exhibits, but only those that its builder was warned of" {
  play(() => {
    hall = small_hall()
    Hall { ann, bo, .. } = hall
    (drum, dishes) = first_seen(hall)

    // Each would hear 8 of the drum, and the ear hears 2 of the fan as well.
    (ear, mic) = (placed(bo, "Ear", "H4", tolerance: 9), placed(bo, "Mic", "G5", tolerance: 7))
    expect refusal(hall, ann, drum, dishes)
      == "Swapping Drum and Dishes would now bother Ear, so neither has been moved."
    expect refusal(hall, ann, dishes, drum, [ear])
      == "Swapping Dishes and Drum would now bother Mic, so neither has been moved."
    ann.send(Server.placing.swap(drum, dishes, [mic, "one that has gone", ear]))
    expect places(ann) == ["G4", "B2", "workshop"]
  })
}

test "of a swap and a change to either exhibit at once, just one is made, and whole" {
  rival = each("swap", "move", "take off")
  play(() => {
    hall = small_hall()
    Hall { ann, bo, .. } = hall
    (drum, dishes) = first_seen(hall)
    earlier = headlines(bo)
    simulate(only: [], () => {
      replies = tasks.map_index(2, i => match (i, rival) {
        (0, _) => ann.post_call(Server.placing.swap(drum, dishes))
        (_, "swap") => ann.post_call(Server.placing.swap(dishes, drum))
        (_, "move") =>
          ann.post_call(Server.placing.move(dishes.id, Move { from: at("G4"), to: at("F5") }))
        else => ann.post_call(Server.placing.take_off(drum.id, at("B2")))
      })

      expect replies.count(reply => reply.status() < 300) == 1
      expect replies.count(reply => reply.contains("since you saw it")) == 1
      expect places(ann).join(" ") == match (replies[0].status() < 300, rival) {
        (true, _) | (_, "swap") => "G4 B2 workshop"
        (_, "move") => "B2 F5 workshop"
        else => "workshop G4 workshop"
      }
    })

    expect headlines(bo)[1..] == earlier
  })
}

test "nobody can take either square while a swap is being made" {
  play(() => {
    hall = small_hall()
    Hall { ann, bo, .. } = hall
    (drum, dishes) = first_seen(hall)
    bells = [built(bo, "Bell", tolerance: 99), built(bo, "Gong", tolerance: 99)]
    simulate(only: [], () => {
      replies = tasks.map_index(3, i => match i {
        0 => bo.post_call(Server.placing.move(bells[0], Move { from: none, to: at("B2") }))
        1 => ann.post_call(Server.placing.swap(drum, dishes))
        else => bo.post_call(Server.placing.move(bells[1], Move { from: none, to: at("G4") }))
      })

      expect replies.count(reply => reply.contains("Another exhibit has taken")) == 2
    })

    expect places(ann) == ["G4", "B2", "workshop"] and places(bo) == ["H2", "workshop", "workshop"]
  })
}

test "a swap moves both or neither, and only once, even if the server crashes or its disk fails" {
  play(() => {
    hall = small_hall()
    Hall { ann, bo, .. } = hall
    (drum, dishes) = first_seen(hall)
    swapping = Server.placing.swap(drum, dishes)
    same_call = ann.with_header("idempotency-key", "first-swap")
    _ = simulate(() => same_call.post_call(swapping))
    is_made = headlines(bo).has(swap_news)
    expect places(ann).join(" ") == if is_made { "G4 B2 workshop" } else { "B2 G4 workshop" }
    same_call.send(swapping)
    expect places(ann) == ["G4", "B2", "workshop"]
      and headlines(bo).count(line => line == swap_news) == 1
  })
}

// ## Through the page

const swap_button = "Swap with…"

fn selecting_drum(hall: Hall) -> BrowserTab { hall.ann.open_tab("/?selected={hall.drum}") }

fn choice(name: Str) -> Text { css("[role=menuitem]", showing: name) }

fn swap_with(tab: BrowserTab, name: Str) {
  tab.click(swap_button)
  tab.click(choice(name))
}

// What's on these squares and what it hears, as in "Drum hears 1, Fan hears 6".
fn heard_on(tab: BrowserTab, names: Str) -> Text {
  names.words()
    .list()
    .map(name => Text(label_of(tab, name).cut_text(" and tolerates").0[name.size + 2..]))
    .join(", ")
}

const at_the_start = "Drum hears 0, Dishes hears 3, Fan hears 3"

test "choosing from the list makes the swap, which others see and a restart keeps" with test_tabs {
  play(() => {
    hall = small_hall()
    (tab, bos) = (hall.ann.open_tab("/"), hall.bo.open_tab("/"))
    earlier = bos.texts(css("#news li span"))
    expect heard_on(tab, "B2 G4 H2") == at_the_start
    tab.click(on_plan("B2"))
    tab.click(swap_button)
    expect tab.texts(css("[role=menuitem]")) == ["Di Dishes G4"]
    tab.click(choice("Dishes"))
    expect tab.is_visible("Drum is now on G4, and Dishes is on B2.")
    expect tab.texts(css("#selected .words")) == ["Drum Yours · G4"]
    expect tab.is_visible("Walk of 8 steps")
    swapped = "Dishes hears 2, Drum hears 1, Fan hears 6"
    expect heard_on(tab, "B2 G4 H2") == swapped
    expect becomes_true(2s, () => heard_on(bos, "B2 G4 H2") == swapped)
    expect bos.texts(css("#news li span")) == [Text(swap_news)][..] + earlier

    kill()
    start([])
    tab.reload()
    expect heard_on(tab, "B2 G4 H2") == swapped

    // Picking the other on the plan just selects it.
    tab.click(on_plan("B2"))
    expect tab.texts(css("#selected .words")) == ["Dishes Yours · B2"]
    expect tab.is_visible("Walk of 1 step") and heard_on(tab, "B2 G4 H2") == swapped
    swap_with(tab, "Drum")
    expect tab.is_visible("Dishes is now on G4, and Drum is on B2.")
    expect heard_on(tab, "B2 G4 H2") == at_the_start
    expect headlines(hall.bo)[..2] == ["ann swapped Dishes and Drum, now on G4 and B2", swap_news]
  })
}

test "the list is oldest first, and exhibits that are side by side can be swapped" with test_tabs {
  play(() => {
    hall = small_hall()
    hall.ann.send(Server.placing.move(hall.harp, onto("C2")))
    tab = hall.ann.open_tab("/?selected={hall.harp}")
    tab.click(swap_button)
    expect tab.texts(css("[role=menuitem]")) == ["Dr Drum B2", "Di Dishes G4"]
    tab.click(choice("Drum"))
    expect heard_on(tab, "B2 C2 G4 H2") == "Harp hears 8, Drum hears 0, Dishes hears 4, Fan hears 4"

    // Two with one name are told apart by their marks, which count other builders' exhibits too.
    _ = (placed(hall.bo, "Drum", "A5"), placed(hall.ann, "Drum", "C1"))
    tab.reload()
    tab.click(swap_button)
    expect tab.texts(css("[role=menuitem]")) == ["Dr 1 Drum C2", "Di Dishes G4", "Dr 3 Drum C1"]
  })
}

test "two exhibits can be swapped across a partition" with test_tabs {
  play(() => {
    hall = small_hall()
    paint_over(hall.admin, "D1 D2 D3 D4", :partition)
    tab = selecting_drum(hall)
    expect heard_on(tab, "G4 H2") == "Dishes hears 1, Fan hears 0"
    swap_with(tab, "Dishes")
    expect heard_on(tab, "B2 G4 H2") == "Dishes hears 0, Drum hears 1, Fan hears 6"
    expect tab.is_visible("Walk of 10 steps")
  })
}

test "the button is only for a builder with two on the floor, and not in a preview" with test_tabs {
  play(() => {
    hall = small_hall()
    Hall { admin, ann, bo, drum, harp, fan, .. } = hall
    for (viewer, id) in [(ann, harp), (ann, fan), (bo, fan), (admin, drum)] {
      viewing = viewer.open_tab("/?selected={id}")
      expect viewing.is_visible(css("#selected")) and not viewing.is_visible(swap_button)
    }

    tab = selecting_drum(hall)
    tab.click(on_plan("B3"))
    expect tab.is_visible("Preview") and not tab.is_visible(swap_button)
    tab.click("Cancel")
    expect tab.is_visible(swap_button)
  })
}

test "a swap that's refused says why, even if that has taken its button away" with test_tabs {
  meanwhile = each("move", "take off", "delete", "delete the selected one")
  play(() => {
    hall = small_hall()
    tab = selecting_drum(hall)
    tab.set_network(:late_request(2s))
    swap_with(tab, "Dishes")
    match meanwhile {
      "move" => move_exhibit(hall.ann, hall.dishes, "G4", "F5")
      "take off" => hall.ann.send(Server.placing.take_off(hall.dishes, at("G4")))
      "delete" => delete_exhibit(hall.ann, hall.dishes)
      else => delete_exhibit(hall.ann, hall.drum)
    }

    (why, left) = match meanwhile {
      "move" => ("Dishes has been moved to F5 since you saw it.", "B2 F5 workshop")
      "take off" =>
        ("Dishes has been moved off the floor since you saw it.", "B2 workshop workshop")
      "delete" => ("Dishes is no longer there.", "B2 workshop")
      else => ("Drum is no longer there.", "G4 workshop")
    }

    wait(4s)
    expect tab.has_text(css("body"), why)
    expect places(hall.ann).join(" ") == left and not headlines(hall.bo).has(swap_news)
  })
}

test "of the same swap in two tabs at once, one is made and the other is refused" with test_tabs {
  play(() => {
    hall = small_hall()
    earlier = headlines(hall.bo)
    tabs = [selecting_drum(hall), selecting_drum(hall)]
    for tab in tabs {
      tab.set_network(:late_request(2s))
      swap_with(tab, "Dishes")
    }

    wait(4s)
    expect tabs.count(tab => tab.is_visible("Drum is now on G4, and Dishes is on B2.")) == 1
    expect tabs.count(
      tab => tab.has_text(css("body"), "Drum has been moved to G4 since you saw it.")
    ) == 1
    expect places(hall.ann) == ["G4", "B2", "workshop"]
    expect headlines(hall.bo)[0] == swap_news and headlines(hall.bo)[1..] == earlier
  })
}

test "a swap whose reply is lost is neither made twice nor refused" with test_tabs {
  play(() => {
    hall = small_hall()
    tab = selecting_drum(hall)
    tab.set_network(:lost_reply(1))
    swap_with(tab, "Dishes")
    expect becomes_true(40s, () => tab.is_visible("Drum is now on G4, and Dishes is on B2."))
    expect places(hall.ann) == ["G4", "B2", "workshop"]
  })
}

test "a slow swap is still reported once they've selected something else" with test_tabs {
  play(() => {
    hall = small_hall()
    tab = selecting_drum(hall)
    tab.set_network(:late_request(2s))
    swap_with(tab, "Dishes")
    tab.click(on_plan("H2"))
    wait(4s)
    expect tab.is_visible("Drum is now on G4, and Dishes is on B2.") and tab.is_visible("bo · H2")
  })
}

test "a preview that a slow swap has ended doesn't return when they're swapped back"
    with test_tabs {
  play(() => {
    hall = small_hall()
    tab = selecting_drum(hall)
    tab.set_network(:late_request(2s))
    swap_with(tab, "Dishes")
    tab.click(on_plan("B3"))
    tab.set_network(:ok)
    wait(4s)
    expect tab.is_visible("Drum is now on G4, and Dishes is on B2.")
    tab.click(on_plan("B2"))
    swap_with(tab, "Drum")
    tab.click(on_plan("B2"))
    expect tab.is_visible("Yours · B2") and not tab.is_visible("Preview")
  })
}

test "a swap that would bother someone asks first, and asks again if there's a new one"
    with test_tabs {
  play(() => {
    hall = small_hall()
    _ = placed(hall.bo, "Ear", "H4", tolerance: 9)
    tab = selecting_drum(hall)
    swap_with(tab, "Dishes")
    expect tab.is_visible("Swap Drum with Dishes?")
      and tab.is_visible("That would bother bo's Ear.")
    tab.click("Cancel")
    expect places(hall.ann) == ["B2", "G4", "workshop"] and tab.is_focused(swap_button)

    swap_with(tab, "Dishes")
    _ = placed(hall.bo, "Mic", "G5", tolerance: 7)
    wait(2s)
    tab.click("Swap anyway")
    expect tab.has_text(css("body"), "Swapping Drum and Dishes would now bother Mic")
    expect places(hall.ann) == ["B2", "G4", "workshop"]

    swap_with(tab, "Dishes")
    expect tab.is_visible("That would bother bo's Ear, bo's Mic.")
    tab.click("Swap anyway")
    expect heard_on(tab, "G4 H4 G5") == "Drum hears 1, Ear hears 10, Mic hears 8"
  })
}

test "a swap is refused if an exhibit leaves its square while the warning is open" with test_tabs {
  is_taken_off = each(false, true)
  play(() => {
    hall = small_hall()
    _ = placed(hall.bo, "Ear", "H4", tolerance: 9)
    tab = selecting_drum(hall)
    swap_with(tab, "Dishes")
    move_exhibit(hall.ann, hall.dishes, "G4", "F5")
    if is_taken_off {
      hall.ann.send(Server.placing.take_off(hall.dishes, at("F5")))
    }

    wait(2s)
    tab.click("Swap anyway")
    (whither, place) = if is_taken_off { ("off the floor", "workshop") } else { ("to F5", "F5") }
    expect tab.has_text(css("body"), "Dishes has been moved {whither} since you saw it.")
    expect places(hall.ann) == ["B2", place, "workshop"]
  })
}

test "a swap can be made by keyboard, and Escape closes only the list" with test_tabs {
  play(() => {
    hall = small_hall()
    _ = placed(hall.ann, "Tesla coil", "C5", tolerance: 99)
    tab = selecting_drum(hall)
    tab.focus("Edit")
    for key in ["tab", "enter", "escape"] { tab.press(key) }
    expect tab.count(css("[role=menuitem]")) == 0 and tab.is_focused(swap_button)

    for key in ["enter", "t", "e"] { tab.press(key) }
    expect tab.is_focused(choice("Tesla coil"))
    for key in ["up", "enter"] { tab.press(key) }
    expect places(hall.ann) == ["G4", "B2", "workshop", "C5"] and tab.is_focused(swap_button)
  })
}

test "on a phone, a long list stays on the screen and its last exhibit can be tapped"
    with test_tabs {
  play(() => {
    hall = small_hall()
    for place in "A5 B5 C5 D5 E5 F5 C1 D1 E1 F1 G1 C3 D3".words() {
      _ = placed(hall.ann, "W".repeat(57) + " {place}", place, tolerance: 99)
    }

    tab = selecting_drum(hall)
    tab.resize(320, 600)
    tab.tap(swap_button)
    list = tab.bounding_box(css("[role=menu]"))
    expect list.x >= 0
      and list.x + list.width <= 320
      and list.y >= 0
      and list.y + list.height <= 600
    expect not tab.overflows_horizontally(css("html, [role=menu]"))
    tab.tap(choice("D3"))
    expect tab.is_visible("Yours · D3")
  })
}
