// The links that lead from one screen to another.
import test_tabs { BrowserTab, css }
import server/scenarios
import ./main { play }
import ./swapping { small_hall }

with scenarios, test_tabs

type Way = click | keyboard | tap

fn follow(tab: BrowserTab, label: Str, way: Way) {
  link = css("nav a", text: label)
  match way {
    :click => tab.click(link)
    :tap => tab.tap(link)
    :keyboard => {
      tab.focus(css(".brand"))
      for _ in tab.texts(css("nav a")) {
        if not tab.is_focused(link) { tab.press("tab") }
      }

      tab.press("enter")
    }
  }
}

test "Floor opens the gallery floor, by a click, the keyboard or a tap on a phone" {
  set_time_limit(3m)
  way = each(Way.click, Way.keyboard, Way.tap)
  play(() => {
    hall = small_hall()
    for (person, addresses) in [
      (hall.ann, ["/report", "/account"]),
      (hall.admin, ["/design", "/people"]),
    ] {
      for address in addresses {
        tab = person.open_tab(address)
        if way == :tap { tab.resize(390, 800) } else { tab.resize(1366, 768) }
        follow(tab, "Floor", way)
        expect tab.texts(css("h1")) == ["Gallery floor"] and tab.count(css(".square")) == 8 * 5
      }
    }
  })
}
