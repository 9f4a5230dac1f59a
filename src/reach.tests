// Keeping every exhibit within a visitor's reach.
import calls { Edit, Seen }
import tasks
import test_tabs { BrowserTab, css }
import server/scenarios { kill, start, wait }
import ../share/exhibit { Details }
import ../share/floor { Floor, Tile }
import ../share/square { at }
import ./design
import ./exhibits
import ./gallery
import ./main { play }
import ./news
import ./placing { Move }
import ./setup/galleries { Hall, divided_hall }
import ./setup/requests {
  built, delete_exhibit, move_exhibit, onto, paint_over, placed, places, resize_to, stroke_over,
  tiles,
}
import ./setup/tabs { label_of, on_plan }

with scenarios

fn floor_refusal(name: Str) -> Text {
  "That would leave {name} out of reach, so the floor hasn't been changed."
}

fn move_refusal(place: Str, name: Str) -> Text {
  "A move to {place} would leave {name} out of reach, so it hasn't been made."
}

test "a move that blocks the way to an exhibit is refused, whoever it says it was warned of" {
  play(() => {
    Hall { bo, dishes, drum, .. } = divided_hall()
    for place in ["C3", "D3", "E3"] {
      expect bo.send(Server.placing.move(drum, Move { ..onto(place), warned_of: [dishes] })) fails e
        and e.message == move_refusal(place, "Dishes")
    }

    expect places(bo) == ["workshop"]
  })
}

test "a stroke that blocks the way is refused whole, unless there's another entrance or none" {
  play(() => {
    hall = divided_hall()
    headlines = hall.bo.send(Server.news.latest())
    for names in ["E1 E2 E3 E4 E5", "D3"] {
      expect paint_over(hall.admin, names, :partition) fails e
        and e.message == floor_refusal("Dishes")
    }

    expect tiles(hall.bo, "D3 E1 E2 E3 E4 E5").all(tile => tile == "open")
    expect hall.bo.send(Server.news.latest()) == headlines

    paint_over(hall.admin, "H5", :entrance)
    paint_over(hall.admin, "D3", :partition)
    expect paint_over(hall.admin, "H5", each(Tile.open, Tile.walkway), was: :entrance) fails e
      and e.message == floor_refusal("Dishes")
    for name in ["A1", "H5"] { paint_over(hall.admin, name, :open, was: :entrance) }
  })
}

test "an exhibit can't go where it's out of reach itself, and the square that it leaves is empty" {
  play(() => {
    Hall { ann, bo, dishes, drum, .. } = divided_hall()
    ann.send(Server.placing.take_off(dishes, at("G2")))
    bo.send(Server.placing.move(drum, onto("D3")))
    for (place, name) in [("G2", "Dishes"), ("C3", "Drum")] {
      expect ann.send(Server.placing.move(dishes, onto(place))) fails e
        and e.message == move_refusal(place, name)
    }

    move_exhibit(bo, drum, "D3", "G2")
  })
}

test "a refusal names the oldest of several, even if that's the one that's moving" {
  play(() => {
    hall = divided_hall()
    Hall { ann, bo, cy, dishes, drum, fan, .. } = hall
    cy.send(Server.placing.move(fan, onto("E1")))
    bo.send(Server.placing.move(drum, onto("H1")))
    expect paint_over(hall.admin, "D3", :partition) fails e and e.message == floor_refusal("Dishes")

    // On H2, Dishes would be shut in by G2 and H3, and would take the last way to Drum.
    ann.send(Server.placing.take_off(dishes, at("G2")))
    expect paint_over(hall.admin, "D3", :partition) fails e and e.message == floor_refusal("Drum")
    paint_over(hall.admin, "G2 H3", :partition)
    expect ann.send(Server.placing.move(dishes, onto("H2"))) fails e
      and e.message == move_refusal("H2", "Dishes")
  })
}

test "a resize can't hide the way to an exhibit, or bring back an entrance that doesn't lead to it" {
  play(() => {
    hall = divided_hall()
    paint_over(hall.admin, "D5", :open, was: :partition)
    paint_over(hall.admin, "D3", :partition)
    expect resize_to(hall.admin, 8, 4) fails e and e.message == floor_refusal("Dishes")
    paint_over(hall.admin, "H5", :entrance)
    expect resize_to(hall.admin, 8, 4) fails e and e.message == floor_refusal("Dishes")

    hall.erase_the_entrance()
    resize_to(hall.admin, 8, 4)
    paint_over(hall.admin, "G1 G3 F2 H2", :partition)
    expect resize_to(hall.admin, 8, 5) fails e and e.message == floor_refusal("Dishes")
    expect tiles(hall.bo, "H5") == ["outside"]
  })
}

test "an exhibit in the only gap can still be edited, taken off, sent back or deleted" {
  play(() => {
    Hall { admin, ann, bo, dishes, drum, .. } = divided_hall()
    ann.send(Server.placing.take_off(dishes, at("G2")))
    bo.send(Server.placing.move(drum, onto("D3")))
    was = copy bo.send(Server.exhibits.mine())[0].details
    _ = bo.send(Server.exhibits.update(drum, Edit.of(was, Details { ..was, noise: 99 })))
    shown = copy admin.send(Server.gallery.plan()).exhibits[0]
    match each("take off", "send back", "delete") {
      "take off" => bo.send(Server.placing.take_off(drum, at("D3")))
      "send back" => admin.send(Server.design.send_back(Seen.of(shown), "It's in the way."))
      else => delete_exhibit(bo, drum)
    }

    expect admin.send(Server.gallery.plan()).exhibits.is_empty()
  })
}

test "of two exhibits that are placed in the last two gaps at once, exactly one is saved" {
  play(() => {
    hall = divided_hall()
    paint_over(hall.admin, "D1", :open, was: :partition)
    builders = [copy hall.bo, copy hall.cy]
    moves = [Server.placing.move(hall.drum, onto("D3")), Server.placing.move(hall.fan, onto("D1"))]
    simulate(only: [], () => {
      replies = tasks.map_index(2, i => builders[i].post_call(moves[i]))
      expect replies.count(reply => reply.contains("would leave Dishes out of reach")) == 1
    })

    expect builders.count(builder => places(builder) == ["workshop"]) == 1
  })
}

test "of an exhibit and a partition that go in the last two gaps at once, exactly one is saved" {
  play(() => {
    hall = divided_hall()
    paint_over(hall.admin, "D1", :open, was: :partition)
    simulate(only: [], () => {
      replies = tasks.map_index(2, i => if i == 0 {
        hall.admin.post_call(Server.design.paint(stroke_over("D1", :partition)))
      } else {
        hall.bo.post_call(Server.placing.move(hall.drum, onto("D3")))
      })

      expect replies.count(reply => reply.contains("would leave Dishes out of reach")) == 1
    })

    expect (tiles(hall.bo, "D1") == ["partition"]) != (places(hall.bo) == ["D3"])
  })
}

// ## Offers and previews

// The names of the squares that have something of this class on them, a row at a time.
fn squares_with(tab: BrowserTab, class: Str) -> Text {
  Floor { width: 8, depth: 5 }.squares()
    .filter(spot => tab.count(css("#square-{spot.index()} .{class}")) > 0)
    .map(spot => spot.name())
    .join(" ")
}

fn expect_only_cancel(tab: BrowserTab, place: Str, names: Str) {
  tab.click(on_plan(place))
  expect tab.texts(css(".move p")) == ["If it stood on {place}, {names} would be out of reach."]
  expect tab.texts(css(".move button")) == ["Cancel"]
}

test "a square that would block the way isn't offered, and trying it offers only Cancel"
    with test_tabs {
  play(() => {
    hall = divided_hall()
    tab = hall.bo.open_tab("/?selected={hall.drum}")
    expect tab.is_visible(
      "It would bother nobody and keep every exhibit in reach on 31 free squares."
    )
    expect tab.count(css(".square .offer")) == 31
    expect squares_with(tab, "offer").contains("A3 B3 F3 G3 H3")
    expect_only_cancel(tab, "D3", "ann's Dishes")
    tab.click("Cancel")
    expect not tab.is_visible("Preview")
    tab.click(on_plan("A1"))
    expect tab.is_visible("A1 isn't free. Pick another square.")
  })
}

test "an exhibit isn't offered a square where it would be out of reach, but may leave the gap"
    with test_tabs {
  play(() => {
    Hall { ann, bo, dishes, drum, .. } = divided_hall()
    ann.send(Server.placing.take_off(dishes, at("G2")))
    bo.send(Server.placing.move(drum, onto("D3")))
    anns = ann.open_tab("/?selected={dishes}")
    expect squares_with(anns, "offer") == "B1 C1 A2 B2 C2 A3 B3 A4 B4 C4 A5 B5 C5"
    expect_only_cancel(anns, "G2", "ann's Dishes")
    expect_only_cancel(anns, "C3", "bo's Drum")

    bos = bo.open_tab("/?selected={drum}")
    expect bos.is_visible("Walk of 4 steps")
    expect squares_with(bos, "offer").contains("G2")
    bos.click(on_plan("G2"))
    expect bos.is_visible("Walk of 8 steps")
    bos.click("Move to G2")
    expect places(bo) == ["G2"]
  })
}

test "a preview names the oldest three, and has no anyway even if it would bother them too"
    with test_tabs {
  play(() => {
    Hall { bo, cy, .. } = divided_hall()
    jet = built(bo, "Jet", noise: 99)
    for place in ["H5", "H1", "E5", "E1"] { _ = placed(cy, "Ear {place}", place) }
    tab = bo.open_tab("/?selected={jet}")
    expect tab.is_visible(
      "There's no free square where it would bother nobody and keep every exhibit in reach."
    )
    expect_only_cancel(tab, "D3", "ann's Dishes, cy's Ear H5, cy's Ear H1 and 2 more")
    expect bo.send(Server.placing.move(jet, onto("D3"))) fails e
      and e.message == move_refusal("D3", "Dishes")
    tab.click(on_plan("A5"))
    tab.click("Place on A5 anyway")
    expect places(bo) == ["workshop", "A5"]
  })
}

test "the slower of two offered moves is refused, and so is an Undo that would close the last gap"
    with test_tabs {
  set_time_limit(2m)
  play(() => {
    Hall { admin, bo, cy, drum, fan, .. } = divided_hall()
    office = admin.open_tab("/design")
    office.click("Erase")
    office.click(on_plan("D1"))
    (bos, cys) = (bo.open_tab("/?selected={drum}"), cy.open_tab("/?selected={fan}"))
    expect squares_with(bos, "offer").contains("D3") and squares_with(cys, "offer").contains("D1")

    bos.click(on_plan("D3"))
    cys.click(on_plan("D1"))
    cys.set_network(:late_request(2s))
    cys.click("Place on D1")
    bos.click("Place on D3")
    wait(4s)
    expect places(bo) == ["D3"] and places(cy) == ["workshop"]
    expect cys.has_text(css("body"), move_refusal("D1", "Dishes"))

    expect walk_to(bos, "G2") == 6

    office.click("Undo")
    expect office.has_text(css("body"), floor_refusal("Dishes")) and tiles(bo, "D1") == ["open"]
  })
}

// ## What's marked

test "the empty squares that visitors can't get to are marked, and that follows a preview"
    with test_tabs {
  play(() => {
    hall = divided_hall()
    paint_over(hall.admin, "H5", :walkway)
    tab = hall.bo.open_tab("/?selected={hall.drum}")
    expect squares_with(tab, "square-out-of-reach") == ""
      and tab.is_visible("Out of visitors' reach")
    tab.click(on_plan("D3"))
    expect tab.count(css(".square .square-out-of-reach")) == 19
      and squares_with(tab, "exhibit-out-of-reach") == "G2"

    hall.ann.send(Server.placing.take_off(hall.dishes, at("G2")))
    wait(2s)
    tab.click("Place on D3")
    expect squares_with(tab, "square-out-of-reach")
      == "E1 F1 G1 H1 E2 F2 G2 H2 E3 F3 G3 H3 E4 F4 G4 H4 E5 F5 G5 H5"
    expect label_of(tab, "H5") == "H5: walkway, noise 0, out of reach"
    expect label_of(tab, "G2") == "G2: noise 0, would hear 0, bothers nobody, out of reach"
    expect label_of(tab, "C3") == "C3: noise 0, would hear 0, bothers nobody"

    tab.click(on_plan("G2"))
    expect squares_with(tab, "square-out-of-reach") == ""
      and squares_with(tab, "exhibit-out-of-reach") == ""
  })
}

test "a drag marks the exhibits that it would put out of reach, and dropping it paints nothing"
    with test_tabs {
  play(() => {
    hall = divided_hall()
    _ = placed(hall.cy, "Harp", "B4")
    tab = hall.admin.open_tab("/design")
    tab.hover(on_plan("E1"))
    tab.pointer_down()
    tab.point_at(on_plan("E2"), 10.0, 10.0)
    expect squares_with(tab, "exhibit-out-of-reach") == ""
      and squares_with(tab, "square-out-of-reach") == ""
    tab.point_at(on_plan("E5"), 10.0, 10.0)
    expect squares_with(tab, "exhibit-out-of-reach") == "G2"
      and tab.count(css(".square .square-out-of-reach")) == 14
    expect label_of(tab, "G2") == "G2: Dishes hears 0 and tolerates 3, out of reach"
    expect tab.is_visible("An exhibit that would be out of reach")

    tab.pointer_up()
    expect tab.has_text(css("body"), floor_refusal("Dishes")) and tab.is_disabled("Undo")
    expect tab.count(css(".square.partition")) == 4 and tab.count(css(".exhibit-out-of-reach")) == 0
  })
}

// ## With no entrance

test "each screen says that there's no entrance, once the last has been erased" with test_tabs {
  set_time_limit(2m)
  play(() => {
    hall = divided_hall()
    tabs = ["/", "/design", "/report"].map(address => hall.admin.open_tab(address))
    quiet = "Quiet enough: 1 exhibit, none drowned out"
    for tab in tabs { expect tab.texts(css(".verdict span")) == [quiet] }
    hall.erase_the_entrance()
    wait(2s)
    for tab in tabs {
      expect tab.texts(css(".verdict span")) == [quiet, "There's no entrance"]
    }
  })
}

// It's as a gallery was before there were entrances, with Dishes walled in.
fn hall_with_no_entrance() -> Hall {
  hall = divided_hall()
  hall.erase_the_entrance()
  paint_over(hall.admin, "G1 G3 F2 H2", :partition)
  kill()
  start([])
  hall
}

test "with no entrance nothing is withheld or marked, and the first has to lead to every exhibit"
    with test_tabs {
  play(() => {
    hall = hall_with_no_entrance()
    tab = hall.bo.open_tab("/?selected={hall.drum}")
    expect tab.is_visible("It would bother nobody on 31 free squares.")
    tab.click(on_plan("D3"))
    expect tab.count(css(".square-out-of-reach, .exhibit-out-of-reach")) == 0
      and tab.is_visible("Place on D3")
    expect tab.count(css("#walk, .route")) == 0

    expect paint_over(hall.admin, "A1", :entrance) fails e and e.message == floor_refusal("Dishes")
    paint_over(hall.admin, "G3", :open, was: :partition)
    paint_over(hall.admin, "A1", :entrance)
    expect walk_to(hall.bo.open_tab("/"), "G2") == 8
  })
}

// ## Finding the way

// Picks the exhibit on a square, once the tab has caught up, and reads its walk.
fn walk_to(tab: BrowserTab, name: Str) -> Int? {
  wait(2s)
  tab.click(on_plan(name))
  (try tab.texts(css("#walk")).first()).split(' ').list()[2].to_int()
}

// The squares of the route that's drawn, which ends under the exhibit.
fn route_on(tab: BrowserTab) -> Text { tab.attribute(css(".paths .dots"), "d") else "" }

// Each exhibit's name and walk, in the report's order.
fn walks_in(report: BrowserTab) -> List<Text> {
  (names, walks) = (report.texts(css(".row-link")), report.texts(css("tbody td:nth-child(4)")))
  List.filled_by(names.size, i => "{names[i]} {walks[i]}")
}

test "a walk goes around exhibits from the nearest entrance, on the floor and in the report"
    with test_tabs {
  set_time_limit(2m)
  play(() => {
    hall = divided_hall()
    (tab, report) = (hall.admin.open_tab("/"), hall.admin.open_tab("/report"))
    expect walk_to(tab, "G2") == 8 and walks_in(report) == ["Dishes 8"]
    hall.bo.send(Server.placing.move(hall.drum, onto("F3")))
    expect walk_to(tab, "G2") == 8 and walk_to(tab, "F3") == 6
    hall.cy.send(Server.placing.move(hall.fan, onto("F2")))
    expect walk_to(tab, "G2") == 10

    report.click("Walk")
    expect walks_in(report) == ["Drum 6", "Fan 7", "Dishes 10"]
    report.click("Walk")
    expect walks_in(report) == ["Dishes 10", "Fan 7", "Drum 6"]

    paint_over(hall.admin, "H5", :entrance)
    expect walk_to(tab, "G2") == 3
    paint_over(hall.admin, "H2", :entrance)
    expect walk_to(tab, "G2") == 0 and route_on(tab) == "M7,1 6,1"
    expect walks_in(report) == ["Fan 3", "Drum 2", "Dishes 0"]
  })
}

test "a route is drawn apart from the paths of noise, and follows a preview" with test_tabs {
  play(() => {
    hall = divided_hall()
    paint_over(hall.admin, "D5", :open, was: :partition)
    paint_over(hall.admin, "D3", :partition)
    _ = placed(hall.cy, "Bell", "H1", noise: 3, tolerance: 9)
    tab = hall.ann.open_tab("/")
    expect walk_to(tab, "G2") == 12 and tab.count(css(".paths polyline")) == 1
    expect route_on(tab) == "M0,0 0,1 0,2 0,3 0,4 1,4 2,4 3,4 4,4 4,3 4,2 4,1 5,1 6,1"
    expect tab.is_visible("A visitor's route") and tab.is_visible("A path of noise")

    tab.click(on_plan("C1"))
    expect tab.is_visible("Walk of 1 step") and route_on(tab) == "M0,0 1,0 2,0"
  })
}

test "visitors have to get beside an exhibit, and not just to its corner" with test_tabs {
  play(() => {
    hall = divided_hall()
    move_exhibit(hall.ann, hall.dishes, "G2", "H1")
    paint_over(hall.admin, "G1", :partition)
    tab = hall.admin.open_tab("/")
    expect walk_to(tab, "H1") == 10
    expect hall.bo.send(Server.placing.move(hall.drum, onto("H2"))) fails e
      and e.message == move_refusal("H2", "Dishes")
    hall.bo.send(Server.placing.move(hall.drum, onto("G2")))
    expect walk_to(tab, "H1") == 10
  })
}
