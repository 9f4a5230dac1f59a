// The plan's layout, in Chromium. That it stays still through a drag is in dragging.tests.
import test_tabs { css }
import server/scenarios
import ./main { play }
import ./setup/accounts { joined, signed_in }
import ./setup/requests { place_a_crowd, resize_to }
import ./setup/tabs { on_plan }

with scenarios, test_tabs

test "the squares meet, with no line between two rows or two columns" {
  play(() => {
    tab = joined("ann").open_tab("/")
    for (width, height) in [(1360, 900), (1360, 768), (1023, 900), (390, 800)] {
      tab.resize(width, height)
      boxes = tab.bounding_boxes(css(".square"))
      for i, box in boxes {
        if i >= 20 { expect box.y == boxes[i - 20].y + boxes[i - 20].height }
        if i % 20 > 0 { expect box.x == boxes[i - 1].x + boxes[i - 1].width }
        expect (box.width - box.height).abs() < 0.1
      }
    }
  })
}

test "no badge covers its own exhibit's mark or a neighbor's, however small the squares" {
  set_time_limit(2m)
  (columns, rows) = each((26, 20), (20, 12), (4, 4))
  play(() => {
    (ann, admin) = (joined("ann"), signed_in("admin"))
    resize_to(admin, columns, rows)
    squares: List<Text> = ["A1", "B1", "C1", "D1", "A2", "B2", "C2", "D2", "A3", "B3", "C3", "D3"]
    place_a_crowd(ann, squares, place => if place == "B2" { "Ear" } else { "Wind Wall" })

    tab = ann.open_tab("/")
    expect tab.texts(on_plan("D3")) == ["WW 11 +1059"]
    for (width, height) in [(390, 800), (1360, 768), (1360, 1000), (1920, 1200)] {
      tab.resize(width, height)
      marks = tab.bounding_boxes(css(".square .token > *"))
      for badge in tab.bounding_boxes(css(".square .excess")) {
        expect marks.all(mark => not mark.overlaps(badge))
      }
    }
  })
}
