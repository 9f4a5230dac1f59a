// Who may see and do what. Queries and mutations get their rows from these functions, and don't
// test the user themselves.
import calls
import server/backend { Staff, User }
import ../share/exhibit { Placed }
import ./account
import ./state { Exhibit, State }

// The exhibits that everyone who is signed in may see, oldest first.
pub fn on_floor(db: State) -> List<Placed> {
  // The index leaves out the workshops, so this never reads more rows than the floor has squares.
  rows = db.exhibits.all_by(it => it.square).to_list()
  rows.filter_map(((id, saved)) => shown(db, id, saved)).sorted_by(placed => placed.id)
}

// An exhibit as everyone sees it, or none if it's in a workshop.
pub fn shown(db: State, id: Str, saved: Exhibit) -> Placed? {
  Placed {
    id,
    builder: account.name_of(db, saved.builder_id),
    details: saved.details,
    square: try saved.square,
  }
}

// The user's own exhibits with their ids, oldest first.
pub fn own_exhibits(db: State, user: User) -> List<(Text, Exhibit)> {
  db.exhibits.all_with_key(it => it.builder, user.id).to_list()
}

// Returns an exhibit for its builder to change. To anyone else, one in a workshop doesn't exist.
pub fn own_exhibit(db: State, user_id: Str, id: Str) -> Exhibit {
  claim succeeds == (db.exhibits.row(id)?.builder_id == user_id)

  saved = db.exhibits.get(id) else fail calls.not_found(gone)
  if saved.builder_id == user_id { return saved }
  if saved.square is none { fail calls.not_found(gone) }
  fail calls.forbidden("Only its builder can change that exhibit.")
}

// Even to a designer, an exhibit in a workshop doesn't exist.
pub fn exhibit_to_send_back(db: State, _designer: Staff, id: Str) -> Exhibit {
  if db.exhibits.get(id) is some(saved) and saved.square is not none { return saved }
  fail calls.not_found(gone)
}

const gone = "That exhibit is no longer there."
