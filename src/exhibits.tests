import test_tabs { css }
import server/scenarios { anonymous, kill, start }
import ./main { play }
import ./setup/accounts { joined, signed_in }
import ./setup/galleries { Hall, neighbors, small_hall }
import ./setup/requests { placed, places }
import ./setup/tabs { label_of, on_plan }

const drum = Details { name: "Drum", noise: 8, tolerance: 5 }

test "an exhibit is added once, even if it's sent again after the server is killed" with scenarios {
  play(() => {
    ann = joined("ann")
    same_call = ann.with_header("idempotency-key", "k1")
    id = same_call.send(Server.exhibits.add(drum))
    kill()
    start([])
    expect same_call.send(Server.exhibits.add(drum)) == id
    expect ann.send(Server.exhibits.mine()).map(it => it.details) == [drum]
    expect joined("bo").send(Server.exhibits.mine()).is_empty()
    expect anonymous().send(Server.exhibits.add(drum)) fails e and e.kind is :signed_out
  })
}

test "nobody else can edit or delete an exhibit, or learn of one in a workshop" with scenarios {
  play(() => {
    ann = joined("ann")
    _ = (placed(ann, "Bell", "A1"), ann.send(Server.exhibits.add(drum)))
    before = ann.send(Server.exhibits.mine())
    for other in [joined("bo"), signed_in("admin")] {
      for own in before {
        kind: calls.CallErrorKind = if own.square is none { :not_found } else { :forbidden }
        expect other.send(Server.exhibits.update(own.id, Edit.of(own.details, drum))) fails e
          and e.kind == kind
        expect other.send(Server.exhibits.delete(Seen.of(own))) fails e and e.kind == kind
      }
    }

    expect ann.send(Server.exhibits.mine()) == before
  })
}

test "a screen that's out of date can't overwrite or delete an edit" with scenarios {
  play(() => {
    ann = joined("ann")
    id = ann.send(Server.exhibits.add(drum))
    seen = Seen.of(ann.send(Server.exhibits.mine())[0])
    _ = ann.send(Server.exhibits.update(id, Edit.of(drum, Details { ..drum, noise: 1 })))
    renaming = Server.exhibits.update(id, Edit.of(drum, Details { ..drum, name: "Gong" }))
    expect ann.send(renaming) fails e and e.code == "changed_elsewhere"
    expect ann.send(Server.exhibits.delete(seen)) fails e and e.code == "changed_elsewhere"
  })
}

// That's enough to fill the largest floor, and have nearly as many to spare.
test "a builder can have 1,000 exhibits and no more, which doesn't limit anyone else"
    with scenarios {
  set_time_limit(2m)
  play(() => {
    ann = joined("ann")
    _ = placed(ann, "Bell", "A1")
    for _ in 1..1000 { _ = ann.send(Server.exhibits.add(drum)) }
    expect ann.send(Server.exhibits.add(drum)) fails e
      and e.message == "You have 1,000 exhibits or more. Delete some before you add another."
    _ = joined("bo").send(Server.exhibits.add(drum))

    ann.send(Server.exhibits.delete(Seen.of(ann.send(Server.exhibits.mine())[0])))
    _ = ann.send(Server.exhibits.add(drum))
  })
}

// ## Through the page

test "a builder adds an exhibit, once its numbers make sense" with scenarios, test_tabs {
  play(() => {
    ann = joined("ann")
    tab = ann.open_tab("/")
    tab.click("New exhibit")
    tab.type("Name", "Drum")
    tab.type(css("#noise"), each("100", "-1"))
    tab.type(css("#tolerance"), "5")
    tab.click("Add exhibit")
    expect tab.is_visible("Enter a whole number from 0 to 99.") and tab.value("Name") == "Drum"
    tab.type(css("#noise"), "8")
    tab.click("Add exhibit")
    expect tab.is_visible("Drum")
    expect ann.send(Server.exhibits.mine()).map(it => it.details) == [drum]
  })
}

test "a name can't be blank, and has up to 60 characters, however many bytes those take"
    with scenarios, test_tabs {
  set_time_limit(2m)
  (refused, longest) = (each(" ".repeat(3), "a".repeat(61)), "\u{c9}".repeat(60))
  play(() => {
    ann = small_hall().ann
    tab = ann.open_tab("/")
    tab.click("New exhibit")
    for field in ["#noise", "#tolerance"] { tab.type(css(field), "0") }
    tab.type("Name", refused)
    tab.click("Add exhibit")
    expect tab.is_visible("Enter a name of up to 60 characters.") and places(ann).size == 3

    tab.type("Name", longest)
    tab.click("Add exhibit")
    expect tab.texts(css("#selected .words")) == ["{longest} Yours · in your workshop"]
    expect ann.send(Server.exhibits.mine())[3].details
      == Details { name: longest, noise: 0, tolerance: 0 }
  })
}

test "turning an exhibit down, taking it off or deleting it relieves its neighbor"
    with scenarios, test_tabs {
  play(() => {
    (_, bo) = neighbors()
    tab = bo.open_tab("/")
    tab.click(on_plan("A1"))
    expect not tab.is_visible("Edit") and not tab.is_visible("Delete")

    tab.click(on_plan("F1"))
    tab.click("Edit")
    tab.type(css("#noise"), "8")
    tab.click("Save")
    expect label_of(tab, "A1") == "A1: Ear hears 5 and tolerates 5"
    tab.click("Take off the floor")
    expect label_of(tab, "A1") == "A1: Ear hears 2 and tolerates 5"

    tab.click(on_plan("A4"))
    tab.click("Delete")
    tab.click("Delete exhibit")
    expect label_of(tab, "A1") == "A1: Ear hears 0 and tolerates 5"
    expect places(bo) == ["workshop"] and tab.is_visible("Your exhibits")
  })
}

test "a link to an exhibit in someone else's workshop shows nothing of it"
    with scenarios, test_tabs {
  play(() => {
    Hall { ann, bo, harp, .. } = small_hall()
    expect ann.open_tab("/?selected={harp}").texts(css("#selected h2")) == ["Harp"]
    tab = bo.open_tab("/?selected={harp}")
    expect tab.is_visible("Your exhibits") and tab.count(css("#selected")) == 0
    expect not tab.screen().contains("Harp")
  })
}
