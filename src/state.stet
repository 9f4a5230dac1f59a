// What the server saves, and the rules that it follows. Rows are held in memory, and each change is
// synced to a log on disk before the reply is sent.
import server/members
import server/saved_state
import server/store
import ../share/exhibit { Details, Reason }
import ../share/floor { Floor }
import ../share/floor_rule { can_stand_on }
import ../share/reach { Reach }
import ../share/reach_rule { leaves_none_out }
import ../share/square { Square }
import ./roles { Role }

// A form shows the message that follows each `where`.
pub type UserName = Text
  where not it.is_blank() and it.char_count() <= 100, "Enter a name of up to 100 characters."

// Enough for one builder to fill the largest floor, and too few for them to fill the server.
pub const most_exhibits_each = 1000

// One that has no square is in its builder's workshop.
pub data Exhibit {
  builder_id: Text,
  details: Details,
  square: Square? = none,
  sent_back: Reason? = none,
}

fn Exhibit.fits_on(self, ground: Floor) -> Bool {
  claim if @square is some(spot) { result == can_stand_on(ground, spot) } else { result }

  ground.is_open(@square else return true)
}

pub data ExhibitIndexes { builder: store.Index<Text>, square: store.Index<Int> }

pub ExhibitIndexes is store.Indexes<Text, Exhibit> {
  fn add_keys(edit self, _id: Text, saved: Exhibit) {
    @builder.add(saved.builder_id)
    if saved.square is some(spot) { @square.add(spot.index()) }
  }
}

pub data Announcement { id: Text, at: Moment, user_id: Text, deed: Text }

// Who last sent someone's invitation, whether or not they've accepted it since.
pub data Inviter { id: Text }

pub data InviterIndexes { id: store.Index<Text> }

pub InviterIndexes is store.Indexes<Text, Inviter> {
  fn add_keys(edit self, _invitee_id: Text, inviter: Inviter) { @id.add(inviter.id) }
}

pub type State {
  // By user id. Show these to others, and not email addresses.
  pub names: store.Table<Text, UserName> = store.Table(),
  pub exhibits: store.Table<Text, Exhibit, store.InMemory, ExhibitIndexes> = store.Table(),
  pub floor: Floor = Floor {},
  pub news: List<Announcement> = [],  // Only the last few are kept, oldest first.

  // By the invitee's id. An invitation from before senders were recorded has no row.
  pub inviters: store.Table<Text, Inviter, store.InMemory, InviterIndexes> = store.Table(),
}

pub State is store.Tables

// How many exhibits stand on a square.
pub fn State.count_on(self, spot: Square) -> Int {
  claim (result > 0) == @is_taken(spot)
  claim (result <= 1) == @is_unshared(spot)

  @exhibits.count_by(it => it.square, spot.index())
}

// An exhibit that couldn't stay where it is on that floor. The index leaves out the workshops.
pub fn State.blocker_of(self, ground: Floor) -> Exhibit? {
  claim (result is none) == @all_fit_on(ground)
  claim if result is some(blocker) { blocker.square is not none }

  @exhibits.all_by(it => it.square).values().first_where(saved => not saved.fits_on(ground))
}

pub fn State.can_all_be_reached(self) -> Bool {
  claim result == @leaves_none_out_on(@floor)

  taken = @exhibits.all_by(it => it.square).values().filter_map(saved => saved.square)

  // The index gives the same squares as the rows do, though not in the same order.
  prove every spot: Square { taken.has(spot) == @is_taken(spot) }
  proof reach_rule.fewer_leave_none_out(@floor, taken, @taken_squares())
  proof reach_rule.fewer_leave_none_out(@floor, @taken_squares(), taken)
  Reach(@floor, taken).leaves_none_out()
}

// These speak of the saved rows, so an exhibit that an index left out wouldn't escape them.
pub spec fn State.is_taken(self, spot: Square) -> Bool {
  any id: Text { @exhibits.row(id)?.square == spot }
}

pub spec fn State.is_unshared(self, spot: Square) -> Bool {
  every one: Text {
    every other: Text {
      if @exhibits.row(one)?.square == spot and @exhibits.row(other)?.square == spot {
        one == other
      }
    }
  }
}

pub spec fn State.all_fit_on(self, ground: Floor) -> Bool {
  every id: Text {
    if @exhibits.row(id)?.square is some(spot) { can_stand_on(ground, spot) }
  }
}

pub spec fn State.taken_squares(self) -> [Square] {
  claim every spot: Square { result.has(spot) == @is_taken(spot) }

  @exhibits.entries().filter_map(row => row.1.square)
}

pub spec fn State.leaves_none_out_on(self, ground: Floor) -> Bool {
  leaves_none_out(ground, @taken_squares())
}

// Whether this is `before` with one exhibit's row set or removed, and no other change but the news.
pub spec fn State.has_only_set(self, before: State, id: Text, row: Exhibit?) -> Bool {
  require id.size <= Size.max_items()

  @exhibits.row(id) == row
    and @exhibits.differs_only_at(before.exhibits, id)
    and identical(self, State { ..before, exhibits: @exhibits, news: @news })
}

// Whether this differs from `before` in nothing but its floor and its news.
pub spec fn State.has_only_a_new_floor(self, before: State) -> Bool {
  identical(self, State { ..before, floor: @floor, news: @news })
}

spec fn State.is_valid(self) -> Bool {
  @all_fit_on(@floor) and @leaves_none_out_on(@floor) and every one: Text {
    every other: Text {
      if @exhibits.row(one)?.square is some(spot) and one != other {
        @exhibits.row(other)?.square != spot
      }
    }
  }
}

pub proof fn new_gallery_is_valid() { claim State {}.is_valid() }

// This reads every row, which is too slow to do for each change.
fn State.has_valid_rows(self) -> Bool {
  claim if result { @is_valid() }

  rows = @exhibits.all().to_list()
  var occupants = Map<Square, Text>()
  for done, (id, saved) in rows {
    invariant every (earlier_id, earlier) in rows[..done] {
      if earlier.square is some(spot) {
        can_stand_on(@floor, spot) and occupants.get(spot) == earlier_id
      }
    }

    spot = saved.square else continue
    if occupants.has(spot) or not @floor.is_open(spot) { return false }
    occupants[spot] = id
  }

  @can_all_be_reached()
}

pub const database = saved_state.Database<State>.new()

// Users sign in with an email address that they've shown is theirs. Their session is in a cookie.
pub const store_options: saved_state.Options = saved_state.Options {
  members: members.Options {
    token_transport: :cookie,
    names: :confirmed_emails,
    // This lets any admin demote or disable another, so that one who leaves can be removed.
    top_role: Role.admin.rank(),
  },
}

pub State is saved_state.Stored {
  keeps_members = true
  keeps_jobs = true
  staff_role = Role.designer.rank()  // The lowest rank for an export that takes `Staff`.

  // This runs after every change, whichever mutation made it. If a rule is broken, nothing is
  // saved. Each `proved require` has `stet prove` show that no mutation can break that rule.
  fn rules(before: State, after: State, edit tx: saved_state.Tx) {
    claim never uses store.Table.all

    State { names, exhibits, floor: _, news: _, inviters: _ } = after
    is_designer = tx.role >= Role.designer.rank()

    only_own_name = names.all_changes(before.names, (member_id, _, _) => member_id == tx.user_id)
    tx.guard_rule("only a designer can set someone else's name", only_own_name or is_designer)

    only_own_exhibits = exhibits.all_changes(before.exhibits, (_, was, now) => match (was, now) {
      (some(earlier), some(later)) if earlier.builder_id == tx.user_id =>
        later.builder_id == tx.user_id
      // All that a designer can do to someone else's exhibit is send it back, with a reason.
      (some(earlier), some(later)) => is_designer
        and earlier.square is not none
        and later.sent_back is not none
        and later == Exhibit { ..earlier, square: none, sent_back: later.sent_back }
      (some(only), none) | (none, some(only)) => only.builder_id == tx.user_id
      (none, none) => true
    })

    kept_own = tx.keeps_rule("builders change only their own exhibits", only_own_exhibits)
    proved require kept_own

    // This isn't an invariant, so that a release can start on rows that are over the limit.
    is_within_limit = exhibits.all_new_values(
      before.exhibits,
      saved => saved.builder_id,
      builder_id => exhibits.count_by(it => it.builder, builder_id) <= most_exhibits_each,
    )
    kept_limit = tx.keeps_rule("no exhibit takes its builder over their limit", is_within_limit)
    proved require kept_limit

    only_designers_floor = is_designer or after.floor == before.floor
    kept_floor = tx.keeps_rule("only a designer changes the floor", only_designers_floor)
    proved require kept_floor
  }

  // These are proved too, and a release tests them on the rows that it starts with.
  fn invariants(before: State, after: State, edit checks: saved_state.Checks) {
    // Workshops can hold far more exhibits than the floor, so only a start may read every row.
    claim never uses store.Table.all except [State.has_valid_rows]

    is_alone = after.exhibits.all_new_values(
      before.exhibits,
      saved => saved.square,
      place => if place is some(spot) { after.count_on(spot) <= 1 } else { true },
    )
    kept_alone = checks.keeps_rule("two exhibits are never on one square", is_alone)
    proved require kept_alone

    is_on_open_floor = after.exhibits.all_new_values(
      before.exhibits,
      saved => saved.square,
      place => if place is some(spot) { after.floor.is_open(spot) } else { true },
    )
    kept_open = checks.keeps_rule("an exhibit is only put on an open square", is_on_open_floor)
    proved require kept_open

    all_still_fit = after.floor == before.floor or after.blocker_of(after.floor) is none
    kept_fit = checks.keeps_rule("the floor is never taken from under an exhibit", all_still_fit)
    proved require kept_fit

    // Only a new floor, or an exhibit on a new square, can get in a visitor's way.
    blocks_nothing = after.floor == before.floor
      and after.exhibits.all_new_values(
        before.exhibits,
        saved => saved.square,
        place => place is none,
      )
    is_in_reach = blocks_nothing or after.can_all_be_reached()
    kept_reach = checks.keeps_rule("no exhibit is left out of reach", is_in_reach)
    proved require kept_reach

    // At a start, `before` is empty. So the rows are valid then, and every change keeps them so.
    starts_valid = before.exhibits.size() > 0 or after.has_valid_rows()
    checks.guard_rule(
      "each placed exhibit has an open square to itself, within reach",
      starts_valid,
    )
    proved require if before.is_valid() and checks.have_passed() { after.is_valid() }
  }
}
