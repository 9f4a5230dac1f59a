// The plan, its shading, and what the floor's screen says about the noise.
import test_tabs { BrowserTab, css }
import server/scenarios { anonymous, becomes_true }
import ./main { play }
import ./setup/accounts { joined, signed_in }
import ./setup/galleries { neighbors }
import ./setup/requests { built, paint_over, place_a_crowd, placed, resize_to }
import ./setup/tabs { label_of, on_plan }

with scenarios

// What the key says of a square's shade.
fn shade_on(tab: BrowserTab, name: Str) -> Text {
  classes = tab.attribute(on_plan(name), "class") else ""
  shade = classes.words().list().first_where(it => it.starts_with("shade-")) else panic("no shade")
  tab.texts(css(".scale .{shade}")).join("")
}

test "a visitor can't see the plan" {
  play(() => {
    expect anonymous().send(Server.gallery.plan()) fails e and e.kind is :signed_out
  })
}

test "the plan has each placed exhibit once, oldest first, out to the largest gallery's corners" {
  play(() => {
    (ann, admin) = (joined("ann"), signed_in("admin"))
    resize_to(admin, 26, 20)
    corners: List<Text> = ["Z20", "A1", "Z1", "A20"]
    for corner in corners { _ = (placed(ann, "Drum", corner), built(ann, "Spare")) }
    expect admin.send(Server.gallery.plan()).exhibits.map(it => it.square.name()) == corners
  })
}

test "a new gallery is silent, whatever is in a workshop" with test_tabs {
  play(() => {
    ann = joined("ann")
    _ = built(ann, "Drum", noise: 9)
    tab = ann.open_tab("/")
    expect tab.is_visible("Nothing is on the floor yet.") and tab.is_visible("In your workshop")
    expect tab.count(css(".square.shade-0")) == 20 * 12
  })
}

test "the floor is shaded by the total noise, and marks whoever is drowned out" with test_tabs {
  play(() => {
    tab = neighbors().1.open_tab("/")
    expect tab.is_visible("1 of 3 exhibits drowned out")

    // That's 5 from the drum and 1 from each of the others.
    expect tab.texts(on_plan("B1")) == ["7"]
    expect (tab.attribute(on_plan("B1"), "class") else "").contains("shade-2")
    expect label_of(tab, "N1") == "N1: noise 1" and label_of(tab, "O1") == "O1: noise 0"
    expect label_of(tab, "A1") == "A1: Ear hears 6 and tolerates 5"
    expect tab.texts(css(".square .excess")) == ["+1"]
    expect tab.texts(css(".square .mine")) == ["Dr", "Be"]
    expect tab.texts(css("#own-exhibits .badge")) == ["At its limit", "20 to spare"]
  })
}

test "the loudest squares have shades that start at 40, 60 and 100" with test_tabs {
  play(() => {
    ann = joined("ann")
    _ = placed(ann, "Jet", "A1", noise: 60, tolerance: 99)
    tab = ann.open_tab("/")
    expect tab.texts(css(".scale span")).join(" ") == "0 1+ 4+ 8+ 12+ 18+ 25+ 40+ 60+ 100+"
    expect ["A1", "B1", "T2", "T3"].map(name => shade_on(tab, name)) == ["60+", "40+", "40+", "25+"]

    _ = placed(ann, "Horn", "B1", noise: 43, tolerance: 99)
    expect becomes_true(2s, () => label_of(tab, "C1") == "C1: noise 100")
    expect ["C1", "D1"].map(name => shade_on(tab, name)) == ["100+", "60+"]

    tab.resize(320, 700)
    expect not tab.overflows_horizontally(css("html, .legend, .scale"))
  })
}

test "someone else's exhibit appears without a reload" with test_tabs {
  play(() => {
    tab = joined("ann").open_tab("/")
    _ = placed(joined("bo"), "Drum", "C4", noise: 9)
    expect becomes_true(2s, () => label_of(tab, "C5") == "C5: noise 8")
    expect tab.is_visible("Quiet enough: 1 exhibit, none drowned out")
  })
}

test "the arrow keys move over the floor, and stop at its edge" with test_tabs {
  play(() => {
    tab = joined("ann").open_tab("/")
    tab.focus(on_plan("S1"))
    for key in ["up", "right", "right", "down", "down", "left", "up"] { tab.press(key) }
    expect tab.is_focused(on_plan("S2"))
  })
}

test "the overview says whose machines drown out whose, worst first" with test_tabs {
  play(() => {
    (ann, bo) = neighbors()
    _ = placed(ann, "Harp", "J1", tolerance: 2)
    tab = bo.open_tab("/")
    expect tab.texts(css("#conflicts li")) == [
      "ann's Harp 5 from bo's Drum 3 over",
      "ann's Ear 4 from bo's Drum 2 from bo's Bell 1 over",
    ]
    tab.click(css("#conflicts a", showing: "Ear"))
    expect tab.texts(css("#selected h2")) == ["Ear"]
  })
}

test "picking an exhibit shows the sources of its noise, and who hears its own" with test_tabs {
  play(() => {
    _ = neighbors()
    tab = joined("cy").open_tab("/")
    tab.click(on_plan("A1"))
    expect tab.is_visible("ann · A1")
      and tab.is_visible("Makes 2")
      and tab.is_visible("Tolerates 5")
    expect tab.is_visible("It hears 6") and tab.is_visible("Its noise reaches no other exhibit.")
    expect tab.texts(css("#incoming li"))
      == ["Dr Drum · bo Makes 9, goes 5 squares 4", "Be Bell · bo Makes 5, goes 3 squares 2"]

    tab.click(css("#incoming button", showing: "Drum"))
    tab.reload()
    expect tab.is_visible("It hears 0") and tab.count(css(".paths polyline")) == 0
    expect tab.texts(css("#outgoing li"))
      == ["Ea Ear · ann Makes 9, goes 5 squares 1 over 4", "Be Bell · bo Makes 9, goes 8 squares 1"]
  })
}

test "a source's path is drawn around a partition" with test_tabs {
  play(() => {
    (ann, _) = neighbors()
    paint_over(signed_in("admin"), "B1 C1 D1 E1", :partition)
    tab = ann.open_tab("/")
    tab.click(on_plan("A1"))
    expect tab.is_visible("It hears 4")
      and tab.is_visible("Makes 9, goes 7 squares around a partition")
    expect tab.attribute(css(".paths polyline:last-child"), "points")
      == "5,0 5,1 4,1 3,1 2,1 1,1 0,1 0,0"
    expect (tab.attribute(css(".gauge span:first-child"), "style") else "").contains("40%")
    expect (tab.attribute(css(".gauge i"), "style") else "").contains("100%")
    expect label_of(tab, "B1") == "B1: partition"
  })
}

test "a crowded gallery of the largest size names only the worst few" with test_tabs {
  set_time_limit(3m)
  play(() => {
    (ann, admin) = (joined("ann"), signed_in("admin"))
    resize_to(admin, 26, 20)
    squares = ["A", "M", "Z"].flat_map(column => List.filled_by(20, i => "{column}{i + 1}"))
    place_a_crowd(ann, squares, place => "Jet {place}")

    tab = ann.open_tab("/")
    expect tab.is_visible("60 of 60 exhibits drowned out")

    // The other 59 are 100 + (240 + 100) + (260 + 100) squares from M10 in all, so it hears 5041.
    expect tab.texts(css("#conflicts li:first-child small")) == [
      "98 from ann's Jet M9",
      "98 from ann's Jet M11",
      "97 from ann's Jet M8",
      "4748 from 56 others",
    ]
    tab.click(on_plan("A1"))
    tab.click(on_plan("B1"))
    expect tab.is_visible(
      "On B1 it would bother ann's Jet A2, ann's Jet A3, ann's Jet A4 and 56 more."
    )
  })
}
