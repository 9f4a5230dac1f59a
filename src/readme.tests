// The example in README.md, step by step. Change the two together.
import test_tabs { BrowserTab, css, open_tab }
import server/scenarios { wait }
import ./main { play }
import ./setup/accounts { join_by_form, sign_in_by_form }
import ./setup/tabs { on_plan }

fn add_exhibit(tab: BrowserTab, name: Str, noise: Str, tolerance: Str) {
  tab.click("New exhibit")
  tab.type("Name", name)
  tab.type(css("#noise"), noise)
  tab.type(css("#tolerance"), tolerance)
  tab.click("Add exhibit")
}

test "the README's example shows the numbers that it gives" with scenarios, test_tabs {
  set_time_limit(2m)
  play(() => {
    office = open_tab("/")
    sign_in_by_form(office, "admin", "a-password")
    add_exhibit(office, "Dishes", "1", "3")
    office.click(on_plan("C2"))
    office.click("Place on C2")

    anns = open_tab("/", browser: "private")
    join_by_form(anns, "Ann")
    add_exhibit(anns, "Drum", "9", "20")
    expect anns.is_visible("It would bother nobody on 203 free squares.")
    anns.click(on_plan("G2"))
    expect anns.is_visible("On G2 it would bother Admin's Dishes.")
    anns.click("Place on G2 anyway")

    anns.click("Close Drum")
    expect anns.is_visible("1 of 2 exhibits drowned out")
    expect anns.texts(css("#conflicts li")) == ["Admin's Dishes 5 from Ann's Drum 2 over"]

    office.click("Design")
    office.drag(on_plan("E1"), on_plan("E3"))
    expect office.is_visible("Quiet enough: 2 exhibits, none drowned out")

    wait(2s)
    anns.click(on_plan("C2"))
    expect anns.is_visible("It hears 1") and anns.is_visible("2 to spare")
    expect anns.is_visible("Makes 9, goes 8 squares around a partition")
  })
}
