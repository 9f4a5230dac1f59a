// Calls that scenes make straight to the server, to arrange the gallery and to read it back.
import calls { Edit, Seen }
import server/scenarios { TestClient }
import ../../share/exhibit { Details, Name, Points }
import ../../share/floor { Dab, Depth, Stroke, Tile, Width }
import ../../share/square { at }
import ../design { Dimensions }
import ../exhibits
import ../gallery
import ../news
import ../placing { Move }

// ## Exhibits

// Adds an exhibit to a builder's workshop, and returns its id.
pub fn built(builder: TestClient, name: Name, noise: Points = 0, tolerance: Points = 0) -> Text {
  builder.send(Server.exhibits.add(Details { name, noise, tolerance }))
}

// Adds an exhibit and puts it on the floor, and returns its id.
pub fn placed(
  builder: TestClient,
  name: Name,
  place: Str,
  noise: Points = 0,
  tolerance: Points = 0,
) -> Text {
  id = built(builder, name, noise, tolerance)
  builder.send(Server.placing.move(id, onto(place)))
  id
}

pub fn onto(name: Str) -> Move { Move { from: none, to: at(name) } }

pub fn move_exhibit(builder: TestClient, id: Str, from: Str, to: Str) {
  builder.send(Server.placing.move(id, Move { from: at(from), to: at(to) }))
}

pub fn delete_exhibit(builder: TestClient, id: Str) {
  own = builder.send(Server.exhibits.mine()).first_where(it => it.id == id)
  builder.send(Server.exhibits.delete(Seen.of(own else panic("it's theirs"))))
}

// Puts an exhibit with a score of 99 on each of these squares, whoever that bothers.
pub fn place_a_crowd(builder: TestClient, squares: [Text], name_for: fn(Str) -> Name) {
  var ids = List<Text>()
  for place in squares {
    id = built(builder, name_for(place), noise: 99)
    builder.send(Server.placing.move(id, Move { ..onto(place), warned_of: ids }))
    ids.push(id)
  }
}

// ## The floor

// A stroke over the squares that are named, as in "B1 B2".
pub fn stroke_over(names: Str, now: Tile, was: Tile = :open) -> Stroke {
  names.split(' ').list().map(name => Dab { square: at(name), was, now })
}

pub fn paint_over(sender: TestClient, names: Str, now: Tile, was: Tile = :open) {
  _ = sender.send(Server.design.paint(stroke_over(names, now, was)))
}

pub fn sized(width: Width, depth: Depth) -> Dimensions { Dimensions { width, depth } }

// `seen` is the size that the sender last saw. If that's left out, they look first.
pub fn resize_to(sender: TestClient, width: Width, depth: Depth, seen: Dimensions? = none) {
  was = seen else sender.send(Server.design.dimensions())
  _ = sender.send(Server.design.resize(Edit.of(was, sized(width, depth))))
}

// ## Reading back

// Where each of a builder's exhibits is.
pub fn places(builder: TestClient) -> List<Text> {
  builder.send(Server.exhibits.mine()).map(own => own.square?.name() else "workshop")
}

pub fn tiles(viewer: TestClient, names: Str) -> List<Text> {
  ground = viewer.send(Server.gallery.plan()).floor
  names.split(' ').list().map(name => Text(ground.tile(at(name))?.name else "outside"))
}

pub fn partitions(viewer: TestClient) -> Text {
  ground = viewer.send(Server.gallery.plan()).floor
  ground.squares().filter(spot => ground.tile(spot) == :partition).map(it => it.name()).join(" ")
}

pub fn headlines(reader: TestClient) -> List<Text> {
  reader.send(Server.news.latest()).map(item => item.text)
}
