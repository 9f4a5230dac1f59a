// The plan stays still through a drag, which gets just the squares that were pointed at.
import test_tabs { BoundingBox, BrowserTab, css }
import server/scenarios { wait }
import ../share/floor { Tile }
import ../share/square { Square, at }
import ./gallery
import ./main { play }
import ./setup/galleries { Hall, divided_hall, small_hall }
import ./setup/requests { move_exhibit, paint_over, partitions, placed, resize_to }
import ./setup/tabs { on_plan, open_on_a_laptop }

with scenarios, test_tabs

// The small hall at 20 by 12, with Drum on B5 drowning out four of Bo's exhibits on E3 to E6.
fn noisy_hall() -> Hall {
  hall = small_hall()
  resize_to(hall.admin, 20, 12)
  move_exhibit(hall.ann, hall.drum, "B2", "B5")
  for row in 3..=6 { _ = placed(hall.bo, "Ear {row}", "E{row}") }
  hall
}

fn plan_box(tab: BrowserTab) -> BoundingBox { tab.bounding_box(css(".squares")) }

// The page may end a little short of that.
fn scroll_down(tab: BrowserTab, pixels: F64) {
  top = plan_box(tab).y
  tab.scroll_by(css("h1"), 0.0, pixels)
  wait(1s)
  expect top - plan_box(tab).y > 0.9 * pixels
}

// Drags through the points of the window where these squares were at the press, with a pause on
// each, and expects the plan to stay there until after the release. `check` is given each square
// after the first.
fn drag_steadily(tab: BrowserTab, names: Str, check: fn(Str)) {
  start = plan_box(tab)
  path = names.words().list()
  boxes = path.map(name => tab.bounding_box(on_plan(name)))
  tab.hover(on_plan(path[0]))
  tab.pointer_down()
  for i in 1..path.size {
    box = boxes[i]
    (x, y) = (box.x + box.width / 2.0, box.y + box.height / 2.0)
    tab.point_at(css(".squares"), x - start.x, y - start.y)
    wait(500ms)
    expect plan_box(tab) == start
    check(path[i])
  }

  tab.pointer_up()
  wait(1s)
  expect plan_box(tab) == start
}

test "on a page that's scrolled down, a stroke that shortens the list of conflicts paints its squares" {
  set_time_limit(2m)
  play(() => {
    hall = noisy_hall()
    tab = open_on_a_laptop(hall.admin, "/design")
    scroll_down(tab, 100.0)
    expect tab.count(css("#conflicts li")) == 4
    drag_steadily(tab, "D3 D4 D5 D6 D7 D8 D9 D10", _ => {})
    expect partitions(hall.ann) == "D3 D4 D5 D6 D7 D8 D9 D10"
    expect tab.count(css("#conflicts li")) < 4
  })
}

test "on a page that's scrolled down, an exhibit is previewed where it's dragged to" {
  set_time_limit(2m)
  play(() => {
    tab = open_on_a_laptop(noisy_hall().ann, "/")
    scroll_down(tab, 200.0)
    drag_steadily(tab, "B5 C6 H8 N9", _ => {})
    expect tab.is_visible("Move to N9")
  })
}

test "the plan stays where a person scrolls it during a drag, with no spare room once they go back" {
  set_time_limit(2m)
  play(() => {
    tab = open_on_a_laptop(noisy_hall().ann, "/")
    top = plan_box(tab).y
    tab.hover(on_plan("B5"))
    tab.pointer_down()
    tab.point_at(on_plan("C5"), 10.0, 10.0)
    tab.scroll_by(on_plan("C5"), 0.0, 150.0)
    wait(1s)
    tab.point_at(on_plan("N9"), 10.0, 10.0)
    tab.pointer_up()
    wait(1s)
    expect plan_box(tab).y == top - 150.0 and tab.is_visible("Move to N9")

    for pixels in [-150.0, 150.0] {
      tab.scroll_by(on_plan("N9"), 0.0, pixels)
      wait(1s)
    }

    expect plan_box(tab).y > top - 100.0
  })
}

// Each of these has another layout, or wraps the header in another place.
const windows = [
  (1920, 1080), (1366, 768), (1000, 600), (900, 800), (560, 700), (390, 800), (320, 700),
]

// Scrolls as far down as leaves the plan's third row in sight, or to the top.
fn scroll_to_an_end(tab: BrowserTab, is_down: Bool) {
  tab.scroll_by(
    css("html"),
    0.0,
    if is_down { tab.bounding_box(on_plan("A3")).y - 80.0 } else { 0.0 },
  )
  wait(1s)
}

// The squares of the rectangle from one corner to another that have no exhibit, in the plan's
// order.
fn empty_between(hall: Hall, from: Square, to: Square) -> Text {
  plan = hall.ann.send(Server.gallery.plan())
  plan.floor.squares()
    .filter(spot => min(from.column, to.column) <= spot.column <= max(from.column, to.column))
    .filter(spot => min(from.row, to.row) <= spot.row <= max(from.row, to.row))
    .filter(spot => plan.exhibits.all(it => it.square != spot))
    .map(spot => spot.name())
    .join(" ")
}

// These two paths rest on exhibits, which have tooltips, and go to and fro between squares that
// change what the header and the lists say.
test "a stroke has just the squares that were pointed at, in any window and however it's scrolled" {
  set_time_limit(5m)
  ((width, height), is_down) = (each(windows), each(false, true))
  play(() => {
    hall = noisy_hall()
    tab = hall.admin.open_tab("/design")
    tab.resize(width, height)
    scroll_to_an_end(tab, is_down)
    drag_steadily(tab, "D3 B5 B6 E4 E3 C9 D4 D9", name => {
      expected = empty_between(hall, at("D3"), at(name)).words().list()
      expect tab.count(css(".square.partition")) == expected.size
    })

    expect partitions(hall.ann) == empty_between(hall, at("D3"), at("D9"))
  })
}

test "a preview is on the square that's pointed at, in any window and however it's scrolled" {
  set_time_limit(5m)
  ((width, height), is_down) = (each(windows), each(false, true))
  play(() => {
    tab = noisy_hall().ann.open_tab("/")
    tab.resize(width, height)
    scroll_to_an_end(tab, is_down)
    drag_steadily(tab, "B5 B6 B7 B6 B5 I12 C4 I9", name => {
      expect tab.name_of(css(".square[aria-current]")).starts_with("{name}: Drum")
    })

    expect tab.is_visible(css("button", showing: "Move to I9"))
  })
}

test "a stroke reaches a square that's under a toast" {
  set_time_limit(2m)
  play(() => {
    hall = noisy_hall()
    tab = hall.admin.open_tab("/design")
    tab.resize(900, 560)
    tab.click(on_plan("B5"))
    wait(1s)
    toast = tab.bounding_box(css(".toast"))
    boxes = tab.bounding_boxes(css(".square"))
    i = boxes.find_last_where(
      it => it.overlaps(toast) and it.y + it.height < toast.y + toast.height
    ) else panic("the toast is over the plan")
    under = Square { column: i % 20, row: i / 20 }
    tab.hover(on_plan("J1"))
    tab.pointer_down()
    tab.point_at(on_plan(under.name()), boxes[i].width - 2.0, boxes[i].height - 2.0)
    tab.pointer_up()
    expect partitions(hall.ann) == empty_between(hall, at("J1"), under)
  })
}

// Where the plan's top is in a window of each width.
fn tops_by_width(tab: BrowserTab) -> List<(Int, F64)> {
  List.filled_by(45, i => {
    width = 320 + 16 * i
    tab.resize(width, 800)
    (width, plan_box(tab).y)
  })
}

test "nothing that a builder's drag changes in the header moves the plan, however that wraps" {
  set_time_limit(3m)
  has_entrance = each(true, false)
  play(() => {
    hall = noisy_hall()
    if not has_entrance { hall.erase_the_entrance() }
    tab = hall.ann.open_tab("/")
    tops = tops_by_width(tab)
    tab.drag(on_plan("B5"), on_plan("N9"))
    expect tab.is_visible("Preview") and tab.has_text(css(".verdict"), "none drowned out")
    expect tops_by_width(tab).filter(it => not tops.has(it)) == []
  })
}

test "nothing that a stroke changes in the header moves the plan, however that wraps" {
  set_time_limit(3m)
  play(() => {
    hall = noisy_hall()
    tab = hall.admin.open_tab("/design")
    tops = tops_by_width(tab)
    hall.erase_the_entrance()
    tab.drag(on_plan("D1"), on_plan("D12"))
    expect tab.is_visible("There's no entrance")
      and tab.has_text(css(".verdict"), "none drowned out")
    expect tops_by_width(tab).filter(it => not tops.has(it)) == []
  })
}

test "the plan stays under a designer's pointer as the notice of no entrance comes and goes" {
  set_time_limit(2m)
  play(() => {
    hall = divided_hall()
    tab = hall.admin.open_tab("/design")
    widths = [320, 390, 500, 700, 800, 900, 1000, 1100, 1360]
    var tops = List<F64>()
    for (was, now) in [(Tile.entrance, Tile.open), (:open, :entrance)] {
      paint_over(hall.admin, "A1", now, was)
      wait(2s)
      for width in widths {
        tab.resize(width, 900)
        tops.push(tab.bounding_box(css(".squares")).y)
        expect not tab.overflows_horizontally(css("html"))
      }
    }

    expect tops[..widths.size] == tops[widths.size..]
  })
}
