import test_tabs { BrowserTab, css }
import server/scenarios { TestClient, anonymous, becomes_true }
import ../share/square { at }
import ./account { joined }
import ./main { play }
import ./placing { built, placed }

with scenarios

// The target for a square of the plan.
pub fn on_plan(name: Str) -> Text { css("#square-{at(name).index()}") }

// What the plan says of a square to a screen reader.
pub fn label_of(tab: BrowserTab, name: Str) -> Text { tab.name_of(on_plan(name)) }

// Ann's ear on A1 hears 4 of Bo's drum on F1, and 2 of his bell on A4, which is 1 too many.
pub fn neighbors() -> (TestClient, TestClient) {
  (ann, bo) = (joined("ann"), joined("bo"))
  _ = placed(bo, "Bell", "A4", noise: 5, tolerance: 1)
  _ = placed(bo, "Drum", "F1", noise: 9, tolerance: 20)
  _ = placed(ann, "Ear", "A1", noise: 2, tolerance: 5)
  (ann, bo)
}

test "a visitor can't see the plan" {
  play(() => {
    expect anonymous().send(Server.gallery.plan()) fails e and e.kind is :signed_out
  })
}

test "a new gallery is silent, whatever is in a workshop" with test_tabs {
  play(() => {
    ann = joined("ann")
    _ = built(ann, "Drum", noise: 9)
    tab = ann.open_tab("/")
    expect tab.is_visible("Nothing is on the floor yet.") and tab.is_visible("In your workshop")
    expect tab.count(css(".square.shade-0")) == 20 * 12
  })
}

test "the floor is shaded by the total noise, and marks whoever is drowned out" with test_tabs {
  play(() => {
    tab = neighbors().1.open_tab("/")
    expect tab.is_visible("1 of 3 exhibits drowned out")

    // That's 5 from the drum and 1 from each of the others.
    expect tab.texts(on_plan("B1")) == ["7"]
    expect (tab.attribute(on_plan("B1"), "class") else "").contains("shade-3")
    expect label_of(tab, "N1") == "N1: noise 1" and label_of(tab, "O1") == "O1: noise 0"
    expect label_of(tab, "A1") == "A1: Ear hears 6 and tolerates 5"
    expect tab.texts(css(".square .excess")) == ["+1"]
    expect tab.texts(css(".square .mine")) == ["Dr", "Be"]
    expect tab.texts(css("#own-exhibits .badge")) == ["At its limit", "20 to spare"]
  })
}

test "someone else's exhibit appears without a reload" with test_tabs {
  play(() => {
    tab = joined("ann").open_tab("/")
    _ = placed(joined("bo"), "Drum", "C4", noise: 9)
    expect becomes_true(2s, () => label_of(tab, "C5") == "C5: noise 8")
    expect tab.is_visible("Quiet enough: 1 exhibit, none drowned out")
  })
}

test "the arrow keys move over the floor, and stop at its edge" with test_tabs {
  play(() => {
    tab = joined("ann").open_tab("/")
    tab.focus(on_plan("S1"))
    for key in ["up", "right", "right", "down", "down", "left", "up"] { tab.press(key) }
    expect tab.is_focused(on_plan("S2"))
  })
}
