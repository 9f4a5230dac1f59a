// Opening the page, and finding things on its plan.
import test_tabs { BrowserTab, css }
import server/scenarios { TestClient }
import ../../share/square { at }

pub fn open_on_a_laptop(person: TestClient, address: Str) -> BrowserTab {
  tab = person.open_tab(address)
  tab.resize(1366, 768)
  tab
}

// The target for a square of the plan.
pub fn on_plan(name: Str) -> Text { css("#square-{at(name).index()}") }

// What the plan says of a square to a screen reader.
pub fn label_of(tab: BrowserTab, name: Str) -> Text { tab.name_of(on_plan(name)) }
