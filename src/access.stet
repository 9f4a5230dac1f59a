// Who may see and do what. Queries and mutations get their rows from these functions, and don't
// test the user themselves.
import calls
import server/backend { Staff, User }
import ../share/exhibit { Placed }
import ../share/square { Square }
import ./account
import ./state { Exhibit, State }

// The exhibits that everyone who is signed in may see, oldest first.
pub fn on_floor(db: State) -> List<Placed> {
  claim lists_the_floor(db, result)

  // The index leaves out the workshops, so this never reads more rows than the floor has squares.
  // A proof can't tell that a walk of an index meets each row just once, so they go into a Map.
  rows = db.exhibits.all_by(it => it.square).to_map()
  var listed = List<Placed>()
  for id, saved in rows {
    invariant every placed in listed { is_as_saved(db, placed) and not _rest.has(placed.id) }
    invariant every other_id, other in rows {
      _rest.has(other_id) or other.square is none or any placed in listed { placed.id == other_id }
    }

    invariant listed.all_distinct(placed => placed.id)

    listed.push(shown(db, id, saved) else continue)
  }

  listed.sorted_by(placed => placed.id)
}

// Whether a list has each exhibit that's on the floor just once, as it's saved, and nothing else.
pub spec fn lists_the_floor(db: State, listed: [Placed]) -> Bool {
  is_complete = every id: Text {
    if db.exhibits.row(id)?.square is not none {
      any placed in listed { placed.id == id }
    }
  }

  is_complete
    and listed.all_distinct(placed => placed.id)
    and every placed in listed { is_as_saved(db, placed) }
}

pub spec fn is_as_saved(db: State, placed: Placed) -> Bool {
  db.exhibits.row(placed.id) is some(saved)
    and saved.square == placed.square
    and saved.details == placed.details
    and placed.builder == (db.names.row(saved.builder_id) else "")
}

// An exhibit as everyone sees it, or none if it's in a workshop.
pub fn shown(db: State, id: Str, saved: Exhibit) -> Placed? {
  shown_on(db, id, saved, try saved.square)
}

// An exhibit as everyone would see it on that square.
pub fn shown_on(db: State, id: Str, saved: Exhibit, square: Square) -> Placed {
  Placed { id, builder: account.name_of(db, saved.builder_id), details: saved.details, square }
}

// The user's own exhibits with their ids, oldest first.
pub fn own_exhibits(db: State, user: User) -> List<(Text, Exhibit)> {
  claim every (id, saved) in result { db.exhibits.row(id) == saved and saved.builder_id == user.id }
  claim every id: Text {
    if db.exhibits.row(id)?.builder_id == user.id {
      any own in result { own.0 == id }
    }
  }

  db.exhibits.all_with_key(it => it.builder, user.id).to_list()
}

// Returns an exhibit for its builder to change. To anyone else, one in a workshop doesn't exist.
// `called` is how to refer to one that doesn't.
pub fn own_exhibit(db: State, user_id: Str, id: Str, called: Str = "That exhibit") -> Exhibit {
  claim succeeds == (db.exhibits.row(id)?.builder_id == user_id)

  saved = db.exhibits.get(id) else fail calls.not_found(gone(called))
  if saved.builder_id == user_id { return saved }
  if saved.square is none { fail calls.not_found(gone(called)) }
  fail calls.forbidden("Only its builder can change that exhibit.")
}

// Returns an exhibit as it's saved and as it's shown. Even to a designer, one in a workshop doesn't
// exist.
pub fn exhibit_to_send_back(db: State, _designer: Staff, id: Str) -> (Exhibit, Placed) {
  if db.exhibits.get(id) is some(saved) and shown(db, id, saved) is some(placed) {
    return (saved, placed)
  }

  fail calls.not_found(gone("That exhibit"))
}

fn gone(called: Str) -> Text { "{called} is no longer there." }
