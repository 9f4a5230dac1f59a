// The links that lead from one screen to another.
import test_tabs { BrowserTab, css }
import server/scenarios
import ./main { play }
import ./roles { Role }
import ./setup/accounts { invited }
import ./setup/galleries { small_hall }

with scenarios, test_tabs

type Way = click | keyboard | tap

fn follow(tab: BrowserTab, label: Str, way: Way) {
  link = css("nav a", text: label)
  match way {
    :click => tab.click(link)
    :tap => tab.tap(link)
    :keyboard => {
      tab.focus(css(".brand"))
      for _ in tab.texts(css("nav a")) {
        if not tab.is_focused(link) { tab.press("tab") }
      }

      tab.press("enter")
    }
  }
}

test "Floor opens the gallery floor, by a click, the keyboard or a tap on a phone" {
  set_time_limit(3m)
  way = each(Way.click, Way.keyboard, Way.tap)
  play(() => {
    hall = small_hall()
    for (person, addresses) in [
      (hall.ann, ["/report", "/account"]),
      (hall.admin, ["/design", "/people"]),
    ] {
      for address in addresses {
        tab = person.open_tab(address)
        if way == :tap { tab.resize(390, 800) } else { tab.resize(1366, 768) }
        follow(tab, "Floor", way)
        expect tab.texts(css("h1")) == ["Gallery floor"] and tab.count(css(".square")) == 8 * 5
      }
    }
  })
}

table heading_of(label: Str) -> Str {
  "Floor"  => "Gallery floor"
  "Report" => "Noise report"
  "Design" => "Design the gallery"
  "People" => "People"
  else     => "Add this link's screen to heading_of."
}

// The links are read from the page, so one that's added later is followed too.
test "every link in the navigation opens its screen, from every screen, for every role" {
  set_time_limit(3m)
  (role, way) = (each(Role.builder, Role.designer, Role.admin), each(Way.click, Way.keyboard))
  play(() => {
    tab = invited("ann", role).0.open_tab("/account")
    labels = tab.texts(css("nav a"))
    expect labels.size == if role == :builder { 2 } else { 4 }
    for label in labels {
      for start in [none] + labels.map(it => some(it)) {
        if start is some(other) { follow(tab, other, way) } else { tab.visit("/account") }
        follow(tab, label, way)
        expect tab.texts(css("h1")) == [heading_of(label)]
        expect tab.texts(css("nav a[aria-current=page]")) == [label]
      }
    }
  })
}
