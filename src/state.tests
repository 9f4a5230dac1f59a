// These tests break each rule on purpose. The mutations never do, so nothing else would notice if
// a rule were weakened or removed.
import ../share/floor { Tile }
import ../share/square { at }

const drum = Exhibit {
  builder_id: "ann",
  details: Details { name: "Drum", noise: 8, tolerance: 5 },
  square: Square { column: 5, row: 5 },
}

const spare: Exhibit = Exhibit { ..drum, square: none }

// Returns whether the rules let `user_id` make this edit to a gallery that has Ann's drum on F6,
// her spare in her workshop, a walkway on A1 and a partition on B1.
fn is_allowed(user_id: Str, role: Role = :builder, make_edit: fn(edit State)) -> Bool {
  var before = State {}
  before.exhibits.insert("drum", drum)
  before.exhibits.insert("spare", spare)
  before.floor.tiles[at("A1").index()] = :walkway
  before.floor.tiles[at("B1").index()] = :partition
  var after = copy before, tx = saved_state.fake_tx(user_id, Moment.epoch(), role.rank())
  make_edit(edit after)
  saved_state.run_rules(before, after, edit tx)
  tx.broken_rule is none
}

test "only a designer can set someone else's name" {
  expect is_allowed("ann", db => db.names.put("ann", "Ann"))
  expect not is_allowed("bo", db => db.names.put("ann", "Ann"))
  expect is_allowed("bo", :designer, db => db.names.put("ann", "Ann"))
}

test "only its builder can add, edit or delete an exhibit" {
  quieter = Exhibit { ..drum, details: Details { ..drum.details, noise: 1 }, square: none }
  (id, role) = (each("drum", "another"), each(Role.builder, Role.designer, Role.admin))
  expect is_allowed("ann", db => db.exhibits.put(id, quieter))
  expect not is_allowed("bo", role, db => db.exhibits.put(id, quieter))
  expect is_allowed("ann", db => db.exhibits.remove("drum"))
  expect not is_allowed("bo", role, db => db.exhibits.remove("drum"))
}

test "no change takes a builder over 1,000 exhibits" {
  total = each(1000, 1001)
  expect is_allowed("ann", db => {
    for i in db.exhibits.size()..total { db.exhibits.insert("{i}", spare) }
  }) == (total == 1000)
}

test "an exhibit never changes hands" {
  given = Exhibit { ..drum, builder_id: "bo" }
  expect not is_allowed(each("ann", "bo"), :admin, db => db.exhibits.put("drum", given))
}

fn drum_on(name: Str) -> Exhibit { Exhibit { ..drum, square: at(name) } }

test "only its builder can move an exhibit" {
  expect is_allowed("ann", db => db.exhibits.put("drum", drum_on("C1")))
  expect not is_allowed(
    "bo",
    each(Role.builder, Role.admin),
    db => db.exhibits.put("drum", drum_on("C1")),
  )
}

test "a designer can take someone else's exhibit off the floor, and a builder can't" {
  returned = Exhibit { ..drum, square: none, sent_back: "It blocks the door." }
  expect is_allowed("bo", :designer, db => db.exhibits.put("drum", returned))
  expect not is_allowed("bo", db => db.exhibits.put("drum", returned))
}

test "a designer has to leave a reason, and can't reach into a workshop" {
  expect not is_allowed("bo", :admin, db => db.exhibits.put("drum", Exhibit {
    ..drum,
    square: none,
  }))

  noted = Exhibit { ..spare, sent_back: "Don't bring it in." }
  expect is_allowed("ann", db => db.exhibits.put("spare", noted))
  expect not is_allowed("bo", :admin, db => db.exhibits.put("spare", noted))
}

test "two exhibits are never on one square" {
  expect is_allowed("ann", db => db.exhibits.put("another", drum_on("F7")))
  expect not is_allowed("ann", db => db.exhibits.put("another", drum_on("F6")))
}

test "an exhibit is only put on an open square" {
  closed = each("A1", "B1", "U1", "A13")
  expect not is_allowed("ann", db => db.exhibits.put("drum", drum_on(closed)))
}

test "only a designer changes the floor" {
  role = each(Role.builder, Role.designer, Role.admin)
  expect is_allowed("bo", role, db => { db.floor.width = 6 }) == (role != :builder)
  expect is_allowed("bo", role, db => { db.floor.tiles[0] = :open }) == (role != :builder)
}

test "the floor is never taken from under an exhibit" {
  tile = each(Tile.walkway, Tile.partition, Tile.entrance)
  expect not is_allowed("bo", :admin, db => { db.floor.tiles[at("F6").index()] = tile })
  expect not is_allowed("bo", :admin, db => { db.floor.width = 5 })
  expect not is_allowed("bo", :admin, db => { db.floor.depth = 5 })
}

// Paints an entrance on T12, and partitions on every side of the drum but G6.
fn fence_in(edit db: State) {
  db.floor.tiles[at("T12").index()] = :entrance
  for name in ["E6", "F5", "F7"] { db.floor.tiles[at(name).index()] = :partition }
}

test "no change to the floor leaves an exhibit out of reach" {
  gate = each(Tile.walkway, Tile.partition)
  expect is_allowed("bo", :admin, db => {
    fence_in(edit db)
    db.floor.tiles[at("G6").index()] = gate
  }) == (gate == :walkway)
}

test "no exhibit is put where it leaves another out of reach, or is out of reach itself" {
  (place, is_fine) = each(("H6", true), ("G6", false), ("A12", false))
  var before = State {}
  fence_in(edit before)
  for name in ["A11", "B12"] { before.floor.tiles[at(name).index()] = :partition }
  before.exhibits.insert("drum", drum)
  var after = copy before, tx = saved_state.fake_tx("ann", Moment.epoch(), Role.builder.rank())
  after.exhibits.insert("another", drum_on(place))
  saved_state.run_rules(before, after, edit tx)
  expect (tx.broken_rule is none) == is_fine
}

test "a release starts on rows only if each placed exhibit has an open square to itself" {
  (place, is_fine) = each(("F7", true), ("T12", true), ("F6", false), ("A1", false), ("U1", false))
  var db = State {}
  db.floor.tiles[at("A1").index()] = :walkway
  db.exhibits.insert("drum", drum)
  db.exhibits.insert("another", drum_on(place))
  for id in ["spare", "unfinished"] { db.exhibits.insert(id, spare) }
  expect db.has_valid_rows() == is_fine
}

test "a release starts on rows only if no exhibit is out of reach, or there's no entrance" {
  corner = each(Tile.entrance, Tile.open)
  var db = State {}
  db.exhibits.insert("drum", drum)
  fence_in(edit db)
  db.floor.tiles[at("G6").index()] = :partition
  db.floor.tiles[at("T12").index()] = corner
  expect db.has_valid_rows() == (corner == :open)
}
