// A builder's own exhibits.
import server/backend { Tx, User }
import ../share/exhibit { Details }
import ../share/square { Square }
import ./access
import ./state { Exhibit, State }

pub data OwnExhibit { key id: Text, details: Details, square: Square? }

fn OwnExhibit.new(id: Str, saved: Exhibit) -> OwnExhibit {
  OwnExhibit { id, details: saved.details, square: saved.square }
}

export query mine(user: User, db: State) -> List<OwnExhibit> {
  access.own_exhibits(db, user).map(((id, saved)) => OwnExhibit(id, saved))
}

// A new exhibit starts in its builder's workshop. This returns its id.
export mutation add(user: User, edit db: State, edit tx: Tx, details: Details) -> Text {
  id = tx.new_id()
  db.exhibits.insert(id, Exhibit { builder_id: user.id, details })
  id
}
