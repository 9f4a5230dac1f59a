// Keeps the plan still, and under the pointer, through a drag. Otherwise the drag would get other
// squares than those that were pointed at. There are four parts, whose styles are together under
// "Keeping the plan still" in site/style.css:
// 1. A drag changes the lists, and a page that got shorter would scroll. `Strut` keeps it long.
// 2. A drag changes the verdict, which could wrap the header anew. So each screen that has a plan
//    gives its title a class that leaves room for any verdict.
// 3. A scroll bar that came or went would move the plan sideways, so there's always room for one.
// 4. A tooltip, a toast or the question about a move may cover a square. They let the pointer
//    through while the body has the class `dragging`.
import browser

pub helper steadying(is_dragging: Bool) {
  // The page has to stay long enough to be scrolled this many pixels, until the person scrolls back
  // up.
  pub var kept_scroll = 0.0

  task follow_scrolling {
    loop {
      await Window.wait_for(["scroll"])
      @kept_scroll = if is_dragging { window.scroll_y } else { min(@kept_scroll, window.scroll_y) }
    }
  }

  // Call this at the press, before anything has changed.
  pub fn hold() {
    @kept_scroll = window.scroll_y

    // A style that looked for the drag with `:has` would slow down each change to a full floor.
    document.body.class_list.add("dragging")
  }

  pub fn let_go() { document.body.class_list.remove("dragging") }
}

pub view Strut(steady: steadying) {
  <div class="strut" style.top="{steady.kept_scroll}px"></div>
}
