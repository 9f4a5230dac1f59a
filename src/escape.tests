// Canceling a drag or a preview by Escape.
import test_tabs { css, role }
import server/scenarios { wait }
import ./main { play }
import ./setup/accounts { joined, signed_in }
import ./setup/galleries { small_hall }
import ./setup/requests { headlines, partitions, placed, places }
import ./setup/tabs { label_of, on_plan, open_on_a_laptop }

with scenarios, test_tabs

test "one Escape cancels a stroke whose pointer rests on an exhibit" {
  set_time_limit(2m)
  play(() => {
    hall = small_hall()
    (tab, news) = (open_on_a_laptop(hall.admin, "/design"), headlines(hall.ann))
    tab.hover(on_plan("E3"))
    tab.pointer_down()
    tab.point_at(on_plan("G4"), 20.0, 20.0)
    wait(1s)
    expect tab.count(css(".square.partition")) == 5 and tab.count(role(:tooltip)) == 1
    tab.press("escape")
    tab.pointer_up()
    expect partitions(hall.ann) == "" and headlines(hall.ann) == news
  })
}

test "one Escape ends a preview that the pointer rests on, and the exhibit stays selected" {
  set_time_limit(2m)
  play(() => {
    tab = open_on_a_laptop(small_hall().ann, "/")
    for name in ["B2", "C4"] { tab.click(on_plan(name)) }
    wait(1s)
    expect tab.is_visible("Preview")
    tab.press("escape")
    expect not tab.is_visible("Preview") and tab.texts(css("#selected h2")) == ["Drum"]
    expect label_of(tab, "B2") == "B2: Drum hears 0 and tolerates 20"
  })
}

// The squares of Dishes and of Fan, which have tooltips, an empty one, and somewhere off the plan.
fn resting_places() -> List<Text> { [on_plan("G4"), on_plan("H2"), on_plan("F5"), css("h1")] }

// A tooltip can also come from the focus, and some browsers don't give that to a pressed button.
test "one Escape cancels a stroke, wherever the pointer rests and the focus is" {
  set_time_limit(3m)
  focused = each(on_plan("E3"), on_plan("B2"), "Squares across", css(".brand"))
  play(() => {
    hall = small_hall()
    tab = open_on_a_laptop(hall.admin, "/design")
    for place in resting_places() + [css("button", text: "Walkway")] {
      tab.hover(on_plan("E3"))
      tab.pointer_down()
      tab.point_at(on_plan("F4"), 20.0, 20.0)
      tab.focus(focused)
      tab.point_at(place, 20.0, 20.0)
      wait(1s)
      expect tab.count(css(".square.partition")) > 0
      tab.press("escape")
      expect tab.count(css(".square.partition")) == 0
      tab.pointer_up()
      expect partitions(hall.ann) == ""
    }
  })
}

test "one Escape ends a preview or its drag and nothing more, wherever the pointer rests and the focus is" {
  set_time_limit(3m)
  (focused, is_held) =
    (each(on_plan("C4"), on_plan("G4"), "Edit", "New exhibit"), each(false, true))
  play(() => {
    tab = open_on_a_laptop(small_hall().ann, "/")
    for place in resting_places() + [on_plan("C4"), on_plan("B2")] {
      tab.hover(on_plan("B2"))
      tab.pointer_down()
      tab.point_at(on_plan("C4"), 20.0, 20.0)
      expect tab.is_visible("Move to C4")
      if not is_held { tab.pointer_up() }
      tab.focus(focused)
      tab.point_at(place, 20.0, 20.0)
      wait(1s)
      tab.press("escape")
      if is_held {
        tab.point_at(on_plan("D5"), 20.0, 20.0)
        tab.pointer_up()
      }

      expect tab.count(css(".deciding")) == 0 and tab.texts(css("#selected h2")) == ["Drum"]
      expect tab.name_of(css(".square[aria-current]")).starts_with("B2: Drum")
    }
  })
}

test "an open dialog or menu takes Escape before a preview does" {
  set_time_limit(3m)
  play(() => {
    tab = open_on_a_laptop(small_hall().ann, "/")
    popup = css("dialog[open], [role=menu]")
    for opener in ["Edit", "Delete", "New exhibit", "Signed in as ann", "Swap with…"] {
      // There's no swapping during a preview, but there is after picking a square that isn't free.
      for name in ["B2", if opener == "Swap with…" { "A1" } else { "C4" }] {
        tab.click(on_plan(name))
      }

      tab.click(opener)
      wait(1s)
      expect tab.count(popup) == 1
      tab.press("escape")
      expect tab.count(popup) == 0 and tab.count(css(".deciding")) == 1
      wait(1s)
      tab.press("escape")
      expect tab.count(css(".deciding")) == 0 and tab.texts(css("#selected h2")) == ["Drum"]
    }
  })
}

test "Escape also hides the tooltip, and a preview on a screen that was left doesn't take it" {
  set_time_limit(2m)
  play(() => {
    tab = open_on_a_laptop(small_hall().ann, "/")
    for name in ["B2", "C4"] { tab.click(on_plan(name)) }
    tab.hover(on_plan("G4"))
    wait(1s)
    expect tab.count(role(:tooltip)) == 1
    tab.press("escape")
    expect tab.count(role(:tooltip)) == 0

    tab.click(on_plan("C4"))
    for label in ["Report", "Floor"] { tab.click(label) }
    tab.click(on_plan("B2"))
    expect not tab.is_visible("Your exhibits")
    tab.press_in("Edit", "escape")
    expect tab.is_visible("Your exhibits")
  })
}

test "Escape drops a stroke wherever the pointer goes, and the next pick still paints" {
  set_time_limit(3m)
  (at_escape, at_release, next) = (each("C2", "E2"), each("C2", "E2"), each("click", "key", "tap"))
  play(() => {
    tab = signed_in("admin").open_tab("/design")
    tab.hover(on_plan("C2"))
    tab.pointer_down()
    tab.point_at(on_plan(at_escape), 10.0, 10.0)
    tab.press("escape")
    tab.point_at(on_plan(at_release), 10.0, 10.0)
    tab.pointer_up()
    expect tab.count(css(".square.partition")) == 0

    match next {
      "click" => tab.click(on_plan("C2"))
      "key" => tab.press_in(on_plan("C2"), "enter")
      else => tab.tap(on_plan("C2"))
    }

    expect tab.count(css(".square.partition")) == 1
  })
}

test "dragging tries a move, but only of one's own exhibit, and Escape backs out" {
  play(() => {
    (ann, bo) = (joined("ann"), joined("bo"))
    _ = (placed(ann, "Ear", "A1"), placed(bo, "Drum", "H5"))
    tab = bo.open_tab("/")
    tab.drag(on_plan("H5"), on_plan("K7"))
    expect tab.is_visible("Preview") and tab.is_visible("Move to K7")
    tab.drag(on_plan("A1"), on_plan("B2"))
    expect label_of(tab, "B2") == "B2: noise 0, would hear 0, bothers nobody"
      and tab.is_visible("Move to K7")

    tab.press_in(on_plan("B2"), "escape")
    expect not tab.is_visible("Preview") and places(bo) == ["H5"]
    tab.press("escape")
    expect tab.is_visible("Your exhibits")
  })
}
