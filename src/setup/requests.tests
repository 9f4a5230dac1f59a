// Calls that scenes make straight to the server, to arrange the gallery and to read it back.
import server/scenarios { TestClient }
import ../../share/exhibit { Details, Name, Points }
import ../../share/floor { Dab, Depth, Stroke, Tile, Width }
import ../../share/square { at }
import ../design { Dimensions }
import ../exhibits
import ../gallery
import ../news
import ../placing { Move, Sighting }

// ## Exhibits

// Adds an exhibit to a builder's workshop, and returns its id.
pub fn built(builder: TestClient, name: Name, noise: Points = 0, tolerance: Points = 0) -> Text {
  builder.send(Server.exhibits.add(Details { name, noise, tolerance }))
}

// Adds an exhibit and puts it on the floor, and returns its id.
pub fn placed(
  builder: TestClient,
  name: Name,
  place: Str,
  noise: Points = 0,
  tolerance: Points = 0,
) -> Text {
  id = built(builder, name, noise, tolerance)
  builder.send(Server.placing.move(id, onto(place)))
  id
}

// The same, for an exhibit that's to be swapped.
pub fn sighted(
  builder: TestClient,
  name: Name,
  place: Str,
  noise: Points = 0,
  tolerance: Points = 0,
) -> Sighting {
  Sighting { id: placed(builder, name, place, noise, tolerance), name, square: at(place) }
}

pub fn onto(name: Str) -> Move { Move { from: none, to: at(name) } }

// ## The floor

// A stroke over the squares that are named, as in "B1 B2".
pub fn stroke_over(names: Str, now: Tile, was: Tile = :open) -> Stroke {
  names.split(' ').list().map(name => Dab { square: at(name), was, now })
}

pub fn sized(width: Width, depth: Depth) -> Dimensions { Dimensions { width, depth } }

// ## Reading back

// Where each of a builder's exhibits is.
pub fn places(builder: TestClient) -> List<Text> {
  builder.send(Server.exhibits.mine()).map(own => own.square?.name() else "workshop")
}

pub fn tiles(viewer: TestClient, names: Str) -> List<Text> {
  ground = viewer.send(Server.gallery.plan()).floor
  names.split(' ').list().map(name => Text(ground.tile(at(name))?.name else "outside"))
}

pub fn partitions(viewer: TestClient) -> Text {
  ground = viewer.send(Server.gallery.plan()).floor
  ground.squares().filter(spot => ground.tile(spot) == :partition).map(it => it.name()).join(" ")
}

pub fn headlines(reader: TestClient) -> List<Text> {
  reader.send(Server.news.latest()).map(item => item.text)
}
