import calls { Edit, Seen }
import test_tabs { css }
import server/scenarios { TestClient, wait }
import ../share/exhibit { Details }
import ../share/floor { Tile }
import ../share/square { at }
import ./design
import ./exhibits
import ./gallery
import ./main { play }
import ./placing
import ./setup/accounts { invited, joined, signed_in }
import ./setup/requests { delete_exhibit, headlines, move_exhibit, paint_over, placed, resize_to }

with scenarios

fn set_noise(builder: TestClient, noise: Int) {
  own = copy builder.send(Server.exhibits.mine())[0]
  _ = builder.send(Server.exhibits.update(own.id, Edit.of(own.details, Details {
    ..own.details,
    noise,
  })))
}

test "what a builder does on the floor is announced, and not what they do in their workshop" {
  play(() => {
    ann = joined("ann")
    drum = placed(ann, "Drum", "A1")
    move_exhibit(ann, drum, "A1", "B2")
    set_noise(ann, 7)
    ann.send(Server.placing.take_off(drum, at("B2")))
    set_noise(ann, 9)
    delete_exhibit(ann, drum)
    delete_exhibit(ann, placed(ann, "Bell", "C3"))
    expect headlines(joined("bo")).reversed() == [
      "ann placed Drum on A1",
      "ann moved Drum from A1 to B2",
      "ann edited Drum, which now makes 7 and tolerates 0",
      "ann took Drum off the floor",
      "ann placed Bell on C3",
      "ann took Bell off the floor",
    ]
  })
}

test "two changes that read alike are both announced" {
  play(() => {
    ann = joined("ann")
    (first, second) = (placed(ann, "Drum", "A1"), placed(ann, "Drum", "B1"))
    ann.send(Server.placing.take_off(first, at("A1")))
    ann.send(Server.placing.take_off(second, at("B1")))
    expect headlines(ann).count(line => line == "ann took Drum off the floor") == 2
  })
}

test "strokes count as one only while they're by one designer, with nothing in between" {
  play(() => {
    (admin, (dana, _)) = (signed_in("admin"), invited("dana", :designer))
    paint_over(admin, "A1", :walkway)
    for name in ["A2", "A3"] { paint_over(dana, name, :walkway) }

    _ = placed(dana, "Drum", "B1")
    paint_over(dana, "A4", :walkway)
    expect headlines(admin).reversed() == [
      "Admin changed the walkways or partitions",
      "dana changed the walkways or partitions",
      "dana placed Drum on B1",
      "dana changed the walkways or partitions",
    ]
  })
}

test "a run of strokes mentions entrances if any of them painted or erased one" {
  play(() => {
    (admin, (dana, _)) = (signed_in("admin"), invited("dana", :designer))
    for (name, tile) in [("A1", Tile.walkway), ("A2", :entrance), ("A3", :partition)] {
      paint_over(admin, name, tile)
    }

    paint_over(dana, "A2", :open, was: :entrance)
    paint_over(admin, "A4", :walkway)
    expect headlines(admin).reversed() == [
      "Admin changed the entrances, walkways or partitions",
      "dana changed the entrances, walkways or partitions",
      "Admin changed the walkways or partitions",
    ]
  })
}

test "a stroke that changes nothing isn't announced" {
  play(() => {
    (admin, (dana, _)) = (signed_in("admin"), invited("dana", :designer))
    for designer in [admin, dana] { paint_over(designer, "A1", :walkway) }

    expect headlines(dana) == ["Admin changed the walkways or partitions"]
  })
}

test "only the last eight changes are kept" {
  play(() => {
    ann = joined("ann")
    for row in 1..=9 { _ = placed(ann, "Drum", "A{row}") }
    expect headlines(ann).size == 8 and headlines(ann).last() == "ann placed Drum on A2"
  })
}

test "the overview has a designer's changes, with a run of strokes as one" with test_tabs {
  play(() => {
    (ann, admin) = (joined("ann"), signed_in("admin"))
    _ = placed(ann, "Drum", "A1")
    wait(2h)
    for name in ["B1", "B2"] { paint_over(admin, name, :partition) }

    admin.send(
      Server.design.send_back(Seen.of(admin.send(Server.gallery.plan()).exhibits[0]), "No.")
    )
    resize_to(admin, 9, 5)
    tab = ann.open_tab("/")
    expect tab.texts(css("#news li span")) == [
      "Admin made the gallery 9 by 5",
      "Admin sent Drum back to its builder",
      "Admin changed the walkways or partitions",
      "ann placed Drum on A1",
    ]
    expect tab.texts(css("#news time")).last() == "2 hours ago"
  })
}
