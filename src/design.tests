import tasks
import test_server { NetworkMode }
import test_tabs { css }
import server/rules
import server/saved_state
import server/scenarios { becomes_true, kill, start, wait }
import ../share/exhibit { Details }
import ../share/floor { Tile }
import ../share/square { at }
import ./gallery
import ./main { play }
import ./placing { Move }
import ./roles { Role }
import ./setup/accounts { invited, joined, signed_in }
import ./setup/galleries { Hall, neighbors, small_hall }
import ./setup/requests {
  built, headlines, move_exhibit, paint_over, partitions, placed, places, resize_to, sized,
  stroke_over, tiles,
}
import ./setup/tabs { label_of, on_plan }
import ./state { database }

with scenarios

test "walkways and partitions last through a restart, and keep exhibits off" {
  play(() => {
    ((dana, _), ann) = (invited("dana", :designer), joined("ann"))
    _ = dana.send(Server.design.paint(stroke_over("A1", :walkway) + stroke_over("B1", :partition)))
    kill()
    start([])
    drum = built(ann, "Drum")
    for (name, tile) in [("A1", "walkway"), ("B1", "partition")] {
      expect ann.send(Server.placing.move(drum, Move { from: none, to: at(name) })) fails e
        and e.message == "{name} is a {tile}, so nothing can stand there."
    }
  })
}

test "an entrance lasts through a restart and a shrinking, and keeps exhibits off" {
  play(() => {
    (admin, bo) = (signed_in("admin"), joined("bo"))
    painting = Server.design.paint(stroke_over("H5", :entrance))
    expect bo.send(painting) fails e and e.kind is :forbidden
    _ = admin.send(painting)
    resize_to(admin, 8, 4)
    kill()
    start([])
    expect tiles(bo, "H5") == ["outside"]
    resize_to(admin, 8, 5, seen: sized(8, 4))
    expect bo.send(Server.placing.move(built(bo, "Drum"), Move {
      from: none,
      to: at("H5"),
    })) fails e and e.message == "H5 is an entrance, so nothing can stand there."
  })
}

test "a builder can't change the floor" {
  play(() => {
    ann = joined("ann")
    expect paint_over(ann, "A1", :partition) fails e and e.kind is :forbidden
    expect resize_to(ann, 4, 4, seen: sized(20, 12)) fails e and e.kind is :forbidden
  })
}

test "a stroke that covers an exhibit or leaves the gallery saves nothing" {
  play(() => {
    admin = signed_in("admin")
    _ = placed(joined("ann"), "Drum", "B1")
    for tile in [Tile.walkway, Tile.partition, Tile.entrance] {
      expect paint_over(admin, "A1 B1", tile) fails e
        and e.message == "Drum is in the way, so the floor hasn't been changed."
      expect paint_over(admin, "A1 U1", tile) fails e and e.message == "U1 is outside the gallery."
    }

    expect tiles(admin, "A1 B1") == ["open", "open"]
  })
}

test "a designer can't paint over a change that they haven't seen" {
  play(() => {
    ((dana, _), admin) = (invited("dana", :designer), signed_in("admin"))
    paint_over(dana, "B1", :partition)
    expect paint_over(admin, "A1 B1", :walkway) fails e
      and e.message == "B1 has been changed since you saw it."
    paint_over(admin, "B1 C1", :partition)  // They agree about B1.
    expect tiles(dana, "A1 B1 C1") == ["open", "partition", "partition"]
  })
}

test "the gallery can't shrink past an exhibit, and its partitions come back when it grows" {
  play(() => {
    admin = signed_in("admin")
    _ = placed(joined("ann"), "Drum", "H6")
    paint_over(admin, "I1", :partition)
    for (width, depth) in [(7, 6), (8, 5)] {
      expect resize_to(admin, width, depth, seen: sized(20, 12)) fails e
        and e.message.contains("Drum is in the way")
    }

    resize_to(admin, 8, 6, seen: sized(20, 12))
    expect tiles(admin, "H6 I1 A7") == ["open", "outside", "outside"]
    expect resize_to(admin, 9, 9, seen: sized(20, 12)) fails e and e.code == "changed_elsewhere"
    resize_to(admin, 26, 20, seen: sized(8, 6))
    expect tiles(admin, "I1 Z20") == ["partition", "open"]
  })
}

test "a partition and an exhibit race for a square, and exactly one gets it" {
  play(() => {
    (admin, ann) = (signed_in("admin"), joined("ann"))
    moving = Server.placing.move(built(ann, "Drum"), Move { from: none, to: at("C4") })
    painting = Server.design.paint(stroke_over("C4", :partition))
    simulate(only: [], () => {
      _ = tasks.map_index(2, i => if i == 0 {
        admin.post_call(painting)
      } else {
        ann.post_call(moving)
      })
    })

    expect (tiles(ann, "C4") == ["partition"]) != (places(ann) == ["C4"])
  })
}

// A request has 256 MiB, so this is a small copy of a server whose workshops hold a million rows.
test "changing the floor takes little memory, however full the workshops are" {
  with saved_state.Store = database.open() {
    details = Details { name: "Drum", noise: 8, tolerance: 5 }
    for builder in 0..10 {
      database.change(rules.no_caller(), (db, tx) => {
        builder_id: Text = "builder {builder}"
        saved_state.act_as(edit tx, builder_id)
        for _ in 0..1000 {
          db.exhibits.insert(tx.new_id(), Exhibit { builder_id, details })
        }
      })
    }

    before = database.state()
    is_saved = tasks.isolated(limits: tasks.Limits { memory: 512 << 10 }, () => {
      var after = copy before.value
      var tx = saved_state.fake_tx("dana", Moment.epoch(), Role.designer.rank())
      replace_floor(edit after, before.floor.painted(stroke_over("A1", :partition)))
      saved_state.run_rules(before.value, after, edit tx)
      tx.broken_rule is none
    })

    expect is_saved
  }
}

test "only a designer sends an exhibit back, and only from where they saw it" {
  play(() => {
    (admin, ann) = (signed_in("admin"), joined("ann"))
    drum = placed(ann, "Drum", "A1")
    sending = Server.design.send_back(Seen.of(admin.send(Server.gallery.plan()).exhibits[0]), "No.")
    expect joined("bo").send(sending) fails e and e.kind is :forbidden
    move_exhibit(ann, drum, "A1", "B1")
    expect admin.send(sending) fails e and e.code == "changed_elsewhere"
    ann.send(Server.placing.take_off(drum, at("B1")))
    expect admin.send(sending) fails e and e.kind is :not_found
  })
}

// ## Through the page

test "a builder sees why their exhibit was sent back, until they place it again" with test_tabs {
  play(() => {
    ann = joined("ann")
    address = "/?selected={placed(ann, "Drum", "A1")}"
    expect not joined("bo").open_tab(address).is_visible("Send back to its builder")
    office = invited("dana", :designer).0.open_tab(address)
    office.click("Send back to its builder")
    office.type("Reason", "It blocks the door.")
    office.click("Send back")
    expect office.is_visible("Nothing is on the floor yet.")

    tab = ann.open_tab("/")
    tab.click(css("#own-exhibits button", showing: "Sent back"))
    expect tab.texts(css(".alert")) == ["A designer sent it back: It blocks the door."]
    tab.click(on_plan("B2"))
    tab.click("Place on B2")
    expect tab.count(css(".alert")) == 0
  })
}

test "a reason has up to 300 characters, and goes if the exhibit is put straight back"
    with test_tabs {
  set_time_limit(2m)
  (refused, longest) = (each(" ".repeat(3), "a".repeat(301)), "a".repeat(300))
  play(() => {
    Hall { admin, bo, fan, .. } = small_hall()
    office = admin.open_tab("/?selected={fan}")
    office.click("Send back to its builder")
    office.type("Reason", refused)
    office.click("Send back")
    expect office.is_visible("Give a reason, in up to 300 characters.") and places(bo) == ["H2"]
    office.type("Reason", longest)
    office.click("Send back")

    tab = bo.open_tab("/?selected={fan}")
    expect tab.texts(css(".alert")) == ["A designer sent it back: {longest}"]
    tab.click(on_plan("H2"))
    tab.click("Place on H2")
    expect tab.count(css(".alert")) == 0 and tab.is_visible("It hears 3")
    expect headlines(bo)[0] == "bo placed Fan on H2"
  })
}

test "a builder isn't offered the design screen, and can't open it" with test_tabs {
  play(() => {
    tab = joined("ann").open_tab("/")
    expect not tab.is_visible("Design")
    tab.visit("/design")
    expect tab.is_visible("Go to the floor") and tab.count(css(".square")) == 0
  })
}

test "a designer drags out a partition, sees it help before letting go, and undoes it"
    with test_tabs {
  play(() => {
    (ann, _) = neighbors()
    tab = invited("dana", :designer).0.open_tab("/design")
    tab.hover(on_plan("C2"))
    tab.pointer_down()
    tab.point_at(on_plan("C1"), 10.0, 10.0)
    expect label_of(tab, "A1") == "A1: Ear hears 2 and tolerates 5" and tiles(ann, "C1") == ["open"]
    tab.pointer_up()
    expect tiles(ann, "C1 C2 C3") == ["partition", "partition", "open"]

    tab.click("Undo")
    expect tiles(ann, "C1 C2") == ["open", "open"] and tab.is_disabled("Undo")
    expect tab.is_visible("1 of 3 exhibits drowned out")
  })
}

test "a walkway is painted around an exhibit, and a square of it erased" with test_tabs {
  play(() => {
    admin = signed_in("admin")
    _ = placed(joined("ann"), "Drum", "B2")
    tab = admin.open_tab("/design")
    tab.press("w")
    tab.drag(on_plan("C2"), on_plan("A1"))
    expect tab.count(css(".square.walkway")) == 5
    tab.click(on_plan("B2"))
    expect tab.is_visible("ann's Drum is on B2.")
    tab.click("Erase")
    tab.press_in(on_plan("A1"), "enter")
    expect tiles(admin, "A1 B1 B2") == ["open", "walkway", "open"]
    tab.press("ctrl+z")
    expect tiles(admin, "A1") == ["walkway"]
  })
}

test "entrances are dragged, erased and undone, and have a look, a label and a key" with test_tabs {
  play(() => {
    admin = signed_in("admin")
    _ = placed(joined("ann"), "Drum", "B1", noise: 3)
    tab = admin.open_tab("/design")
    if each(true, false) { tab.click(css("button", text: "Entrance")) } else { tab.press("n") }
    tab.drag(on_plan("A1"), on_plan("D1"))
    expect tiles(admin, "A1 B1 C1 D1") == ["entrance", "open", "entrance", "entrance"]
    expect label_of(tab, "D1") == "D1: entrance, noise 1" and tab.texts(on_plan("D1")) == ["1"]
    expect tab.count(css(".square .door")) == 3 and tab.has_text(css(".legend"), "Entrance")

    tab.click("Erase")
    tab.click(on_plan("A1"))
    expect tiles(admin, "A1") == ["open"]
    tab.click("Undo")
    expect tiles(admin, "A1") == ["entrance"]
    tab.click("Undo")
    expect tab.count(css(".square .door")) == 0
  })
}

test "a slow stroke shows at once, and goes if a builder gets there first" with test_tabs {
  play(() => {
    (ann, tab) = (joined("ann"), signed_in("admin").open_tab("/design"))
    tab.set_network(:late_request(2s))
    tab.drag(on_plan("A1"), on_plan("C1"))
    expect tab.count(css(".square.partition")) == 3
    _ = placed(ann, "Drum", "B1")
    wait(4s)
    expect tab.count(css(".square.partition")) == 0 and tab.is_disabled("Undo")
    expect tab.has_text(css("body"), "Drum is in the way")
  })
}

test "an erasure doesn't overtake the slow stroke that it erases" with test_tabs {
  play(() => {
    admin = signed_in("admin")
    tab = admin.open_tab("/design")
    tab.set_network(:late_request(2s))
    tab.drag(on_plan("A1"), on_plan("B1"))
    tab.set_network(:ok)
    tab.click("Erase")
    tab.click(on_plan("A1"))
    wait(6s)
    expect tiles(admin, "A1 B1") == ["open", "partition"]
  })
}

test "Undo leaves a square that another designer painted first" with test_tabs {
  play(() => {
    (admin, tab) = (signed_in("admin"), invited("dana", :designer).0.open_tab("/design"))
    tab.set_network(:late_request(2s))
    tab.drag(on_plan("A1"), on_plan("C1"))
    paint_over(admin, "B1", :partition)
    wait(4s)
    tab.click("Undo")
    expect tiles(admin, "A1 B1 C1") == ["open", "partition", "open"]
  })
}

test "erasing part of a stroke that's then refused leaves nothing to undo" with test_tabs {
  play(() => {
    (ann, tab) = (joined("ann"), signed_in("admin").open_tab("/design"))
    tab.set_network(:late_request(2s))
    tab.drag(on_plan("A1"), on_plan("C1"))
    tab.click("Erase")
    tab.click(on_plan("A1"))
    _ = placed(ann, "Drum", "B1")
    wait(6s)
    tab.press("ctrl+z")
    expect tiles(ann, "A1 B1 C1") == ["open", "open", "open"] and tab.is_disabled("Undo")
  })
}

test "an Undo that doesn't reach the server can be pressed again" with test_tabs {
  play(() => {
    admin = signed_in("admin")
    tab = admin.open_tab("/design")
    for name in ["A1", "B1"] { tab.click(on_plan(name)) }
    tab.set_network(:offline)
    tab.click("Undo")
    wait(1m)
    tab.set_network(:ok)
    tab.click("Undo")
    expect becomes_true(1m, () => tiles(admin, "A1 B1") != ["partition", "partition"])
    expect tiles(admin, "A1 B1") == ["partition", "open"]
  })
}

// Each stroke is wider than the last and covers it, so they can only be undone newest first.
test "whatever goes wrong with some presses of Undo, more of them clear the floor" with test_tabs {
  set_time_limit(3m)
  (fault, presses) = (
    each(NetworkMode.offline, :lost_request(99), :lost_reply(99), :late_request(45s), :repeat(5s)),
    each(1, 2),
  )

  play(() => {
    admin = signed_in("admin")
    tab = admin.open_tab("/design")
    for (brush, end) in [("p", "B1"), ("w", "C1"), ("p", "D1")] {
      tab.press(brush)
      tab.drag(on_plan("A1"), on_plan(end))
    }

    tab.set_network(fault)
    for _ in 0..presses { tab.press("ctrl+z") }
    wait(2m)
    tab.set_network(:ok)
    wait(1m)
    for _ in 0..3 { tab.press("ctrl+z") }
    expect tiles(admin, "A1 B1 C1 D1") == ["open", "open", "open", "open"]
    expect tab.is_disabled("Undo")
  })
}

test "an Undo that the floor refuses is dropped, so that it doesn't hold up the earlier ones"
    with test_tabs {
  play(() => {
    (ann, admin) = (joined("ann"), signed_in("admin"))
    paint_over(admin, "B1", :partition)
    tab = admin.open_tab("/design")
    tab.click(on_plan("A1"))
    tab.click("Erase")
    tab.click(on_plan("B1"))
    _ = placed(ann, "Drum", "B1")
    tab.click("Undo")
    expect tab.has_text(css("body"), "Drum is in the way")
    tab.click("Undo")
    expect tiles(ann, "A1 B1") == ["open", "open"] and tab.is_disabled("Undo")
  })
}

test "a stroke can't be undone once its designer has left the screen" with test_tabs {
  play(() => {
    admin = small_hall().admin
    tab = admin.open_tab("/design")
    tab.click(on_plan("E3"))
    expect not tab.is_disabled("Undo")
    for label in ["Report", "Design"] { tab.click(label) }
    expect tab.is_disabled("Undo")
    tab.press_in(on_plan("E3"), "ctrl+z")
    expect label_of(tab, "E3") == "E3: partition" and partitions(admin) == "E3"
  })
}

test "a designer resizes the gallery, within its limits" with test_tabs {
  play(() => {
    tab = signed_in("admin").open_tab("/design")
    tab.type("Squares across", "27")
    tab.type("Squares down", "5")
    tab.click("Resize")
    expect tab.is_visible("Enter a whole number from 4 to 26.")
    tab.type("Squares across", "26")
    tab.click("Resize")
    expect tab.count(css(".square")) == 130 and label_of(tab, "Z5") == "Z5: noise 0"
  })
}

test "the gallery is from 4 to 20 squares deep" with test_tabs {
  set_time_limit(2m)
  refused = each("3", "21")
  play(() => {
    admin = small_hall().admin
    tab = admin.open_tab("/design")
    tab.type("Squares down", refused)
    tab.click("Resize")
    expect tab.is_visible("Enter a whole number from 4 to 20.") and tab.count(css(".square")) == 40
    tab.type("Squares down", "20")
    tab.click("Resize")
    expect tab.count(css(".square")) == 160
    expect headlines(admin)[0] == "Admin made the gallery 8 by 20"
  })
}
