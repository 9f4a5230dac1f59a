import test_tabs { css }
import server/scenarios { anonymous, kill, start }
import ./account { joined }
import ./main { play }

const drum = Details { name: "Drum", noise: 8, tolerance: 5 }

test "an exhibit is added once, even if it's sent again after the server is killed" with scenarios {
  play(() => {
    ann = joined("ann")
    same_call = ann.with_header("idempotency-key", "k1")
    id = same_call.send(Server.exhibits.add(drum))
    kill()
    start([])
    expect same_call.send(Server.exhibits.add(drum)) == id
    expect ann.send(Server.exhibits.mine()).map(it => it.details) == [drum]
    expect joined("bo").send(Server.exhibits.mine()).is_empty()
    expect anonymous().send(Server.exhibits.add(drum)) fails e and e.kind is :signed_out
  })
}

// ## Through the page

test "a builder adds an exhibit, once its numbers make sense" with scenarios, test_tabs {
  play(() => {
    ann = joined("ann")
    tab = ann.open_tab("/")
    tab.click("New exhibit")
    tab.type("Name", "Drum")
    tab.type(css("#noise"), each("100", "-1"))
    tab.type(css("#tolerance"), "5")
    tab.click("Add exhibit")
    expect tab.is_visible("Enter a whole number from 0 to 99.") and tab.value("Name") == "Drum"
    tab.type(css("#noise"), "8")
    tab.click("Add exhibit")
    expect tab.is_visible("Drum")
    expect ann.send(Server.exhibits.mine()).map(it => it.details) == [drum]
  })
}
