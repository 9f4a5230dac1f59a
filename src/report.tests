// The noise report. The numbers in its Walk column are tested in reach.tests.
import test_tabs { BrowserTab, css }
import server/scenarios { wait }
import ./main { play }
import ./setup/accounts { joined }
import ./setup/galleries { divided_hall, neighbors, small_hall }
import ./setup/requests { paint_over }

with scenarios, test_tabs

test "the report lists every exhibit, worst off first, and whom each drowns out" {
  play(() => {
    tab = joined("cy").open_tab("/report")
    expect tab.is_visible("Exhibits are listed here once they're on the floor.")
    _ = neighbors()
    tab.reload()
    expect tab.texts(css("tbody tr")) == [
      "Ea Ear ann A1 2 5 6 1 over",
      "Be Bell bo A4 5 1 1 At its limit Ear (2)",
      "Dr Drum bo F1 9 20 0 20 to spare Ear (4)",
    ]
    tab.click("Bell")
    expect tab.is_visible("It hears 1")
  })
}

test "the report has a Walk column only while there's an entrance" {
  play(() => {
    hall = divided_hall()
    report = hall.bo.open_tab("/report")
    report.click("Walk")
    hall.erase_the_entrance()
    wait(2s)
    expect not report.is_visible("Walk")
    expect report.texts(css("tbody tr")) == ["Di Dishes ann G2 1 3 0 3 to spare"]
    paint_over(hall.admin, "A1", :entrance)
    wait(2s)
    expect report.texts(css("tbody tr")) == ["Di Dishes ann G2 8 1 3 0 3 to spare"]
  })
}

test "a search of the report finds an exhibit or a builder, and nothing in a workshop" {
  play(() => {
    tab = small_hall().bo.open_tab("/report")
    expect tab.texts(css(".row-link")) == ["Dishes", "Fan", "Drum"]
    expect names_found(tab, "fan") == ["Fan"]
    expect tab.texts(css("tbody tr")) == ["Fa Fan bo H2 7 4 10 3 7 to spare"]
    expect names_found(tab, "ann") == ["Dishes", "Drum"]
    expect names_found(tab, "harp") == []
  })
}

fn names_found(report: BrowserTab, words: Str) -> List<Text> {
  report.type(css("input[type=search]"), words)
  wait(1s)
  report.texts(css(".row-link"))
}
