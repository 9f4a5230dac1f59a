// Compares the whole server with a plain model of NOTES.md. The proofs stop at each export, so this
// covers what's around them: signing in, roles, the wire, the indexes and the disk.
import calls { Edit, Seen }
import sim
import server/scenarios { TestClient, kill, start }
import ../share/exhibit { Details, Placed }
import ../share/floor { Dab, Tile }
import ../share/noise_rule { plain_amount }
import ../share/reach_rule { plain_steps, plain_walk }
import ../share/square { Square }
import ./design { Dimensions }
import ./exhibits { OwnExhibit }
import ./gallery
import ./main { play }
import ./placing { Move, Sighting }
import ./setup/accounts { joined, signed_in }
import ./setup/requests { resize_to }

type Person = ann | bo | admin

data Owned { owner: Person, own: OwnExhibit }

// The gallery stays small, so that exhibits, strokes and its edge keep meeting.
type Model {
  size: Dimensions = Dimensions { width: 5, depth: 5 },
  tiles: Map<Square, Tile> = Map(),
  rows: List<Owned> = [],
}

fn all_squares() -> List<Square> {
  List.filled_by(25, i => Square { column: i % 5, row: i / 5 })
}

fn Model.tile(self, spot: Square) -> Tile? {
  if spot.column >= @size.width or spot.row >= @size.depth { return none }
  @tiles.get(spot) else :open
}

fn Model.standing(self) -> List<Placed> {
  @rows.filter_map(row => some(Placed {
    id: row.own.id,
    builder: if row.owner == :admin { "Admin" } else { row.owner.name },
    details: row.own.details,
    square: try row.own.square,
  }))
}

fn Model.is_sound(self) -> Bool {
  squares = @standing().map(placed => placed.square)
  Set.of(squares).size == squares.size and squares.all(spot => @tile(spot) == Tile.open)
}

fn Model.is_all_in_reach(self) -> Bool {
  taken = @standing().map(placed => placed.square)
  entrances = all_squares().filter(spot => @tile(spot) == Tile.entrance)
  fewest = plain_steps(entrances, @passable().filter(spot => not taken.has(spot)))
  entrances.is_empty() or taken.all(spot => plain_walk(fewest, spot) is not none)
}

fn Model.passable(self) -> List<Square> {
  all_squares().filter(spot => @tile(spot) is some(:open) | some(:walkway) | some(:entrance))
}

// The ids of those who hear this exhibit, and are over their tolerance.
fn Model.bothered_by(self, id: Str) -> List<Text> {
  passable = @passable()
  standing = @standing()
  source = standing.first_where(placed => placed.id == id) else return []
  standing
    .filter(
      listener => plain_amount(source, listener, passable) > 0
        and standing.sum(other => plain_amount(other, listener, passable))
          > listener.details.tolerance
    )
    .map(listener => copy listener.id)
}

// Each `try_` function sends a drawn request, and expects it to be accepted just if that's allowed.
fn Model.settle(edit self, take next: Model, is_allowed: Bool, status: Int) {
  expect status < 500
    and (status < 300) == (is_allowed and next.is_sound() and next.is_all_in_reach())
  if status < 300 { self = next }
}

fn is_seldom() -> Bool { Sim.below(6) == 5 }

fn any_details() -> Details {
  Details { name: "Drum", noise: Sim.below(9), tolerance: Sim.below(9) }
}

fn Model.try_add(edit self, clients: [TestClient]) {
  (owner, details) = (sim.one_of(Person.all), any_details())
  id = clients[Int(owner)].send(Server.exhibits.add(details))
  @rows.push(Owned { owner, own: OwnExhibit { id, details, square: none, sent_back: none } })
}

fn Model.try_move(edit self, clients: [TestClient], at: Int, who: Person) {
  Owned { owner, own } = copy @rows[at]
  from = if is_seldom() { some(sim.one_of(all_squares())) } else { own.square }
  to = sim.one_of(all_squares())
  var next = copy self
  next.rows[at].own = OwnExhibit { ..own, square: to, sent_back: none }
  bothered = next.bothered_by(own.id)
  warned_of = bothered.filter(_ => not is_seldom())
  is_warned = own.square == to or warned_of == bothered
  reply = clients[Int(who)].post_call(Server.placing.move(own.id, Move { from, to, warned_of }))
  @settle(next, who == owner and from == own.square and is_warned, reply.status())
}

fn any_sighting(own: OwnExhibit) -> Sighting {
  square = if own.square is some(spot) and not is_seldom() {
    spot
  } else {
    sim.one_of(all_squares())
  }

  Sighting { id: own.id, name: own.details.name, square }
}

fn Model.try_swap(edit self, clients: [TestClient], at: Int, who: Person) {
  Owned { owner, own } = copy @rows[at]
  partners = List
    .filled_by(@rows.size, i => i)
    .filter(i => i != at and @rows[i].owner == owner and @rows[i].own.square is not none)
  other_at = if partners.is_empty() or is_seldom() {
    Sim.below(@rows.size)
  } else {
    sim.one_of(partners)
  }

  partner = copy @rows[other_at]
  (one, other) = (any_sighting(own), any_sighting(partner.own))
  var next = copy self
  next.rows[at].own.square = partner.own.square
  next.rows[other_at].own.square = own.square
  bothered = next.bothered_by(one.id) + next.bothered_by(other.id)
  warned_of = bothered.filter(_ => Sim.below(3) > 0)
  is_warned = bothered.all(id => warned_of.has(id))
  are_theirs = who == owner and who == partner.owner and at != other_at
  is_current = own.square == one.square and partner.own.square == other.square
  reply = clients[Int(who)].post_call(Server.placing.swap(one, other, warned_of))
  @settle(next, are_theirs and is_current and is_warned, reply.status())
}

fn Model.try_take_off(edit self, clients: [TestClient], at: Int, who: Person) {
  Owned { owner, own } = copy @rows[at]
  from = if own.square is some(spot) and not is_seldom() { spot } else { sim.one_of(all_squares()) }
  var next = copy self
  next.rows[at].own.square = none
  reply = clients[Int(who)].post_call(Server.placing.take_off(own.id, from))
  @settle(next, who == owner and own.square == from, reply.status())
}

fn Model.try_edit(edit self, clients: [TestClient], at: Int, who: Person) {
  Owned { owner, own } = copy @rows[at]
  (was, now) = (if is_seldom() { any_details() } else { copy own.details }, any_details())
  var next = copy self
  next.rows[at].own.details = now
  bothered = next.bothered_by(own.id)
  warned_of = bothered.filter(_ => Sim.below(2) == 0)
  is_warned = now.noise <= own.details.noise or warned_of == bothered
  reply = clients[Int(who)].post_call(Server.exhibits.update(own.id, Edit.of(was, now), warned_of))
  @settle(next, who == owner and was == own.details and is_warned, reply.status())
}

fn Model.try_delete(edit self, clients: [TestClient], at: Int, who: Person) {
  Owned { owner, own } = copy @rows[at]
  seen = if is_seldom() { OwnExhibit { ..own, details: any_details() } } else { copy own }
  var next = copy self
  _ = next.rows.remove(at)
  reply = clients[Int(who)].post_call(Server.exhibits.delete(Seen.of(seen)))
  @settle(next, who == owner and seen == own, reply.status())
}

fn Model.try_send_back(edit self, clients: [TestClient], at: Int, who: Person) {
  shown = copy (@standing().first_where(placed => placed.id == @rows[at].own.id) else return)
  seen = if is_seldom() {
    Placed { ..shown, square: sim.one_of(all_squares()) }
  } else {
    copy shown
  }

  var next = copy self
  next.rows[at].own = OwnExhibit { ..@rows[at].own, square: none, sent_back: "Too big." }
  reply = clients[Int(who)].post_call(Server.design.send_back(Seen.of(seen), "Too big."))
  @settle(next, who == :admin and seen == shown, reply.status())
}

fn Model.try_paint(edit self, clients: [TestClient], who: Person) {
  var next = copy self, stroke = List<Dab>()
  for _ in 0..=Sim.below(3) {
    (spot, now) = (
      sim.one_of(all_squares()),
      sim.one_of([Tile.partition, :partition, :partition, :walkway, :entrance, :open]),
    )
    was = if is_seldom() { sim.one_of(Tile.all) } else { @tile(spot) else :open }
    stroke.push(Dab { square: spot, was, now })
    next.tiles[spot] = now
  }

  is_current = stroke.all(dab => @tile(dab.square) == dab.was or @tile(dab.square) == dab.now)
  reply = clients[Int(who)].post_call(Server.design.paint(stroke))
  @settle(next, who == :admin and is_current, reply.status())
}

fn any_size() -> Dimensions {
  Dimensions { width: 4 + Sim.below(2), depth: 4 + Sim.below(2) }
}

fn Model.try_resize(edit self, clients: [TestClient], who: Person) {
  (was, size) = (if is_seldom() { any_size() } else { @size }, any_size())
  reply = clients[Int(who)].post_call(Server.design.resize(Edit.of(was, size)))
  @settle(Model { ..self, size }, who == :admin and was == @size, reply.status())
}

fn Model.take_a_step(edit self, clients: [TestClient]) {
  if @rows.size < 5 { return @try_add(clients) }
  at = Sim.below(@rows.size)
  builder = if is_seldom() { sim.one_of(Person.all) } else { @rows[at].owner }
  designer = if is_seldom() { sim.one_of(Person.all) } else { Person.admin }
  match Sim.below(30) {
    0..=9 => @try_move(clients, at, builder)
    10..=13 => @try_paint(clients, designer)
    14 => @try_take_off(clients, at, builder)
    15..=19 => @try_edit(clients, at, builder)
    20 => @try_delete(clients, at, builder)
    21 => @try_send_back(clients, at, designer)
    22 => @try_resize(clients, designer)
    23..=28 => @try_swap(clients, at, builder)
    else => {
      kill()
      start([])
    }
  }
}

fn Model.expect_shown_to(self, person: Person, client: TestClient) {
  plan = client.send(Server.gallery.plan())
  expect plan.exhibits == @standing()
  expect all_squares().map(spot => plan.floor.tile(spot)) == all_squares().map(spot => @tile(spot))
  expect client.send(Server.exhibits.mine())
    == @rows.filter(row => row.owner == person).map(row => copy row.own)
}

// The unused parameter has the test run many times, and each run draws other steps.
test "the server accepts just what a plain model does, and saves the same" (_seed: u32)
    with scenarios {
  set_time_limit(2m)
  play(() => {
    clients = [joined("ann"), joined("bo"), signed_in("admin")]
    var model = Model {}
    resize_to(clients[2], model.size.width, model.size.depth)
    for _ in 0..90 {
      model.take_a_step(clients)
      for person in Person.all { model.expect_shown_to(person, clients[Int(person)]) }
    }
  })
}
