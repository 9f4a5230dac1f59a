// The marks that the screens show. site/src/marks.tests has how a name becomes a mark.
import test_tabs { BrowserTab, css }
import server/scenarios { becomes_true }
import ../share/square { at }
import ./exhibits
import ./main { play }
import ./setup/accounts { joined, signed_in }
import ./setup/galleries { dishes_and_drum, small_hall }
import ./setup/requests { built, placed }
import ./setup/tabs { on_plan }

with scenarios, test_tabs

// The marks on these squares, as in "Di, TC 1".
fn marks_on(tab: BrowserTab, names: Str) -> Text {
  names.split(' ')
    .list()
    .flat_map(name => tab.texts(css("#square-{at(name).index()} .token")))
    .join(", ")
}

test "exhibits that would look alike are numbered, the same for everyone and wherever they move" {
  set_time_limit(2m)
  play(() => {
    pair = dishes_and_drum()
    _ = built(pair.bo, "Dinosaur")  // It's in a workshop, so Dishes needs no number.
    coil = placed(pair.ann, "Tesla Coil", "A12")
    _ = (placed(pair.bo, "Tesla Coil", "B12"), placed(pair.ann, "Thermal Camera", "C12"))
    _ = (placed(pair.bo, "M10", "D12"), placed(pair.bo, "M11", "E12"))
    expected = "Di, Dr, TC 1, TC 2, TC 3, M1 1, M1 2"
    (anns, bos) = (pair.ann.open_tab("/?selected={coil}"), pair.bo.open_tab("/"))
    for tab in [anns, bos] {
      expect marks_on(tab, "C2 H2 A12 B12 C12 D12 E12") == expected
    }

    expect anns.texts(css("#selected .token")) == ["TC 1"]
    expect bos.texts(css("#own-exhibits .token")) == ["Dr", "Di 2", "TC 2", "M1 1", "M1 2"]

    anns.click(on_plan("T1"))
    expect marks_on(anns, "C2 H2 T1 B12 C12 D12 E12") == expected
    anns.click("Move to T1")
    designers = signed_in("admin").open_tab("/design")
    for tab in [anns, bos, designers] {
      expect becomes_true(2s, () => marks_on(tab, "C2 H2 T1 B12 C12 D12 E12") == expected)
    }

    for tab in [anns, bos] {
      tab.click("Report")
      expect tab.texts(css("tbody .named")).sorted() == [
        "Di Dishes",
        "Dr Drum",
        "M1 1 M10",
        "M1 2 M11",
        "TC 1 Tesla Coil",
        "TC 2 Tesla Coil",
        "TC 3 Thermal Camera",
      ]
    }
  })
}

test "a preview from a workshop has a mark of its own, and changes no other" {
  play(() => {
    ann = joined("ann")
    oldest = built(ann, "Tesla Coil", noise: 5)
    _ = placed(ann, "Thermal Camera", "A1", noise: 5, tolerance: 99)
    tab = ann.open_tab("/?selected={oldest}")
    tab.click(on_plan("B1"))
    expect marks_on(tab, "A1 B1") == "TC, TC 2"

    tab.click("Place on B1")
    expect marks_on(tab, "A1 B1") == "TC 2, TC 1"
    expect tab.texts(css("#incoming .token, #outgoing .token")) == ["TC 2", "TC 2"]
  })
}

test "a pasted name has the same mark as one that was typed, and is saved as it was" {
  play(() => {
    bo = small_hall().bo
    names: List<Text> = [
      "Tesla\u{a0}Coil",
      "\u{200e}Tesla Coil",
      "Tesla Coil",
      "E\u{301}cho",
      "\u{c9}cho",
    ]
    for i, place in ["B5", "C5", "D5", "E5", "F5"] {
      _ = placed(bo, names[i], place, tolerance: 99)
    }

    expect marks_on(bo.open_tab("/"), "B5 C5 D5 E5 F5") == "TC 1, TC 2, TC 3, \u{c9}c 1, \u{c9}c 2"
    expect bo.send(Server.exhibits.mine())[1..].map(it => it.details.name) == names
  })
}
