import calls { Edit, Seen }
import json
import server/access_test { Customer }
import server/request_search
import server/scenarios { TestClient, anonymous, checkpoint }
import server/two_worlds
import ../share/exhibit { Details, Name }
import ../share/square { at }
import ./design
import ./exhibits
import ./gallery
import ./main { play }
import ./people
import ./placing { Move, Sighting }
import ./reset
import ./roles { Role }
import ./setup/accounts { invited, joined, mailed_code, signed_in }
import ./setup/requests { built, paint_over, placed, stroke_over }

// This fails if a user can see or change what's another's, or use what's only for designers. It
// finds each export by itself. What the app is meant to share is listed here.
test "each route keeps users apart" with scenarios {
  set_time_limit(5m)
  access_test.run(play, set_up_users, [
    :shared("/_calls/account/join"),
    :shared("/_calls/reset/*"),
    :shared("/_calls/gallery/plan"),
    :shared("/_calls/news/latest"),
    :shared_reply("/_calls/exhibits/update"),  // A refusal names an exhibit that's on the floor.
  ])
}

// A claim says nothing of a call that panics, so this looks for one.
test "no request panics or breaks a rule" (seed: request_search.Seed) with scenarios {
  set_time_limit(5m)

  // These two use up a code or an invitation, which the search can't replace. Each has a scene.
  request_search.run(
    play,
    seed,
    set_up_users,
    except: ["POST /_calls/reset/set_password", "POST /_calls/people/withdraw"],
    requests: 250,
  )
}

// The first test lets a `:shared` route send anything. This one plays a scene twice, changing only
// a secret, and fails if any route then sends an outsider something different.
test "only designers can tell what a builder's email address is" with scenarios {
  set_time_limit(5m)
  two_worlds.run(play, worlds => {
    (admin, (bo, _)) = (signed_in("admin"), invited("bo"))
    _ = worlds.secretly_either(
      owner: admin,
      outsiders: [bo, anonymous()],
      () => admin.post_call(Server.people.invite("Ann", "ann@example.com", :builder)),
      () => admin.post_call(Server.people.invite("Ann", "amy@example.com", :builder)),
    )
    _ = bo.post_call(Server.design.paint(stroke_over("A1", :walkway)))
  })
}

// Places an exhibit that's to be swapped.
fn sighted(builder: TestClient, name: Name, place: Str) -> Sighting {
  Sighting { id: placed(builder, name, place), name, square: at(place) }
}

const bell_at_9 = Details { name: "Bell", noise: 9, tolerance: 0 }
const turning_up = Edit.of(bell_at_9, Details { ..bell_at_9, noise: 99 })

test "nobody can tell what's in a builder's workshop, not even an admin" with scenarios {
  set_time_limit(5m)
  two_worlds.run(play, worlds => {
    (ann, bo, admin) = (joined("ann"), joined("bo"), signed_in("admin"))
    _ = worlds.secretly_either(
      owner: ann,
      outsiders: [bo, admin, anonymous()],
      () => ann.post_call(Server.exhibits.add(Details { name: "Drum", noise: 9, tolerance: 50 })),
      () => ann.post_call(Server.exhibits.add(Details { name: "Ear", noise: 0, tolerance: 0 })),
    )
    bell = placed(bo, "Bell", "B2", noise: 9)
    _ = placed(admin, "Harp", "T12")
    bo.send(Server.placing.swap(sighted(bo, "Gong", "K1"), sighted(bo, "Horn", "L1")))
    expect bo.post_call(Server.exhibits.update(bell, turning_up)).contains("would now bother Harp")
    paint_over(admin, "A1", :walkway)

    // A mailed code can't be made up, so each outsider is given one that resets someone's password.
    for i, outsider in [bo, admin, anonymous()] {
      _ = joined("cy{i}")
      since = checkpoint()
      outsider.send(Server.reset.send_link("cy{i}@example.com"))
      outsider.send(Server.reset.set_password(mailed_code("cy{i}", since), "another-password"))
    }
  })
}

test "no other builder can tell why an exhibit was sent back" with scenarios {
  set_time_limit(5m)
  two_worlds.run(play, worlds => {
    (ann, (bo, _), admin) = (joined("ann"), invited("bo"), signed_in("admin"))
    _ = placed(ann, "Drum", "B2")
    seen = Seen.of(admin.send(Server.gallery.plan()).exhibits[0])
    _ = worlds.secretly_either(
      owner: ann,
      outsiders: [bo, anonymous()],
      () => admin.post_call(Server.design.send_back(seen, "It blocks the door.")),
      () => admin.post_call(Server.design.send_back(seen, "It isn't safe.")),
    )
    _ = bo.post_call(Server.design.paint(stroke_over("A1", :walkway)))
  })
}

test "nobody can tell that a workshop has anything in it, even by naming its id" with scenarios {
  set_time_limit(5m)
  two_worlds.run(play, worlds => {
    (ann, (bo, _)) = (joined("ann"), invited("bo"))
    adding = Server.exhibits.add(Details { name: "Ear", noise: 9, tolerance: 0 })
    reply = worlds.secretly(owner: ann, outsiders: [bo], () => ann.post_call(adding))
    secret_id = json.decode<Text>(reply.body)
    bell = built(bo, "Bell", noise: 9)
    _ = bo.post_call(Server.placing.move(secret_id, Move { from: none, to: at("B2") }))
    bo.send(Server.placing.move(bell, Move { from: none, to: at("B2"), warned_of: [secret_id] }))
    _ = bo.post_call(Server.exhibits.update(secret_id, turning_up))
    _ = bo.send(Server.exhibits.update(bell, turning_up, [secret_id]))
    (gong, horn) = (sighted(bo, "Gong", "K1"), sighted(bo, "Horn", "L1"))
    _ = bo.post_call(Server.placing.swap(gong, Sighting { ..horn, id: secret_id }))
    bo.send(Server.placing.swap(gong, horn, warned_of: [secret_id]))
  })
}

// List what a lower role may use after `except`, so that a route that's added later is refused too.
const only_for_admins = """
  /_calls/people/* except /_calls/people/list /_calls/people/invite /_calls/people/withdraw
  /_calls/people/set_disabled
  """

const only_for_members = """
  /_calls/* except /_calls/account/join /_calls/account/sign_in /_calls/reset/* /_calls/session
  /_calls/sign_out
  """

// This is called for each of two users, on one server. If the test can't make an export work, it
// prints a line to add here, and a release waits for that.
fn set_up_users(name: Str) -> Customer {
  (user, signed_out, admin) = (joined(name), joined("old-{name}"), signed_in("admin"))
  expect signed_out.post("/_calls/sign_out", "").status() == 204
  ((clerk, clerk_id), (leaver, leaver_id)) =
    (invited("clerk-{name}", :designer), invited("left-{name}", :designer))
  for role in [Role.builder, :designer] { admin.send(Server.people.set_role(clerk_id, role)) }

  // The two users share a floor, so each has a column of their own.
  column = if name == access_test.names[0] { "A" } else { "B" }
  _ = (built(user, "{name}'s harp"), built(leaver, "{name}'s gong"))
  harp = copy user.send(Server.exhibits.mine())[0]
  _ = user.send(Server.exhibits.update(harp.id, Edit.of(harp.details, Details {
    ..harp.details,
    noise: 3,
  })))

  drum = placed(user, "{name}'s drum", "{column}1")
  ears = ["{column}6", "{column}11"].map(place => placed(user, "{name}'s ear", place))
  user.send(Server.placing.move(drum, Move { from: at("{column}1"), to: at("{column}3") }))

  // The test sends this one many times, so it stays on its square.
  user.send(Server.placing.move(drum, Move {
    from: at("{column}3"),
    to: at("{column}3"),
    warned_of: ears,
  }))

  paint_over(admin, "{column}4", :walkway)
  paint_over(admin, "{column}5", :partition)
  paint_over(admin, "{column}8", :partition)
  paint_over(admin, "{column}8", :open, was: :partition)
  paint_over(admin, "{column}8", :entrance)
  paint_over(admin, "{column}8", :open, was: :entrance)
  horn = placed(user, "{name}'s horn", "{column}9")
  shown = admin.send(Server.gallery.plan()).exhibits.first_where(it => it.id == horn)
  admin.send(Server.design.send_back(Seen.of(shown else panic("it was placed")), "No, {name}."))
  user.send(Server.placing.take_off(placed(user, "{name}'s bell", "{column}2"), at("{column}2")))

  row = if column == "A" { 1 } else { 3 }
  (lute, oboe) =
    (sighted(user, "{name}'s lute", "K{row}"), sighted(user, "{name}'s oboe", "L{row}"))
  user.send(Server.placing.swap(lute, oboe))

  // The search replays that swap with new exhibits, which need its squares.
  user.send(Server.placing.take_off(lute.id, oboe.square))
  user.send(Server.placing.take_off(oboe.id, lute.square))

  // This gives the test an id that works for the leaver, and has to stop working.
  gong = copy leaver.send(Server.exhibits.mine())[0]
  _ = leaver.send(Server.exhibits.update(gong.id, Edit.of(gong.details, gong.details)))
  Customer {
    people: [user],
    staff: [copy admin, copy clerk],  // They may see every user's data.
    staff_only: ["/_calls/design/*", "/_calls/people/*"],
    refused: [(signed_out, only_for_members), (clerk, only_for_admins)],
    leavers: [(leaver, admin.new_call(Server.people.set_disabled(leaver_id, true)))],
  }
}
