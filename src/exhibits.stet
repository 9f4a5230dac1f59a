// A builder's own exhibits.
import calls { Edit, Seen }
import server/backend { Tx, User }
import ../share/exhibit { Details }
import ../share/square { Square }
import ./access
import ./news
import ./state { Exhibit, State }

pub data OwnExhibit { key id: Text, details: Details, square: Square?, sent_back: Text? }

fn OwnExhibit.new(id: Str, saved: Exhibit) -> OwnExhibit {
  OwnExhibit { id, details: saved.details, square: saved.square, sent_back: saved.sent_back }
}

export query mine(user: User, db: State) -> List<OwnExhibit> {
  access.own_exhibits(db, user).map(((id, saved)) => OwnExhibit(id, saved))
}

// A new exhibit starts in its builder's workshop. This returns its id.
export mutation add(user: User, edit db: State, edit tx: Tx, details: Details) -> Text {
  id = tx.new_id()
  db.exhibits.insert(id, Exhibit { builder_id: user.id, details })
  id
}

// A score is a fact about the machine, so it's saved whoever that drowns out.
export mutation update(edit db: State, edit tx: Tx, id: Text, change: Edit<Details>) -> Details {
  saved = access.own_exhibit(db, tx.user_id, id)
  details = change.over(saved.details)
  db.exhibits.put(id, Exhibit { ..saved, details })
  if saved.square is not none and details != saved.details {
    Details { name, noise, tolerance } = details
    news.announce(
      edit db,
      edit tx,
      "edited {name}, which now makes {noise} and tolerates {tolerance}",
    )
  }

  details
}

export mutation delete(edit db: State, edit tx: Tx, seen: Seen<OwnExhibit>) {
  id = seen.value.id
  saved = access.own_exhibit(db, tx.user_id, id)
  seen.check_unchanged(OwnExhibit(id, saved))
  db.exhibits.remove(id)
  if saved.square is not none {
    news.announce(edit db, edit tx, "took {saved.details.name} off the floor")
  }
}
