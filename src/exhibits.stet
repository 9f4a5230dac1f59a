// A builder's own exhibits.
import calls { Edit, Seen }
import server/backend { Tx, User }
import server/store
import ../share/exhibit { Details, Placed }
import ../share/square { Square }
import ./access
import ./edits { asked_for }
import ./news
import ./saved_noise { noise_at }
import ./state { Exhibit, State, most_exhibits_each }
import ./warnings { ExhibitIds, is_unwarned, warns_of_all }

pub data OwnExhibit { key id: Text, details: Details, square: Square?, sent_back: Text? }

fn OwnExhibit.new(id: Str, saved: Exhibit) -> OwnExhibit {
  OwnExhibit { id, details: saved.details, square: saved.square, sent_back: saved.sent_back }
}

spec fn OwnExhibit.is_saved_for(self, db: State, user_id: Str) -> Bool {
  db.exhibits.row(@id) is some(saved)
    and saved.builder_id == user_id
    and saved.details == @details
    and saved.square == @square
    and saved.sent_back == @sent_back
}

export query mine(user: User, db: State) -> List<OwnExhibit> {
  claim succeeds and every own in result { own.is_saved_for(db, user.id) }
  claim succeeds and every id: Text {
    if db.exhibits.row(id)?.builder_id == user.id {
      any own in result { own.id == id }
    }
  }

  access.own_exhibits(db, user).map(((id, saved)) => OwnExhibit(id, saved))
}

// A new exhibit starts in its builder's workshop. This returns its id.
export mutation add(user: User, edit db: State, edit tx: Tx, details: Details) -> Text {
  spec before = old db
  claim succeeds
    == (before.exhibits.rows_with(it => it.builder, user.id).size() < most_exhibits_each)
  claim if succeeds {
    before.exhibits.row(result) is none and db.has_only_set(before, result, Exhibit {
      builder_id: user.id,
      details,
      square: none,
      sent_back: none,
    })
  } else {
    identical(db, before)
  }

  claim identical(db.news, before.news)

  if db.exhibits.count_by(it => it.builder, user.id) >= most_exhibits_each {
    most = most_exhibits_each.with_commas()
    fail calls.invalid("You have {most} exhibits or more. Delete some before you add another.")
  }

  id = tx.new_id()
  db.exhibits.insert(id, Exhibit { builder_id: user.id, details })
  id
}

// `warned_of` has the ids of the exhibits that its builder was told the new score would bother.
export mutation update(
  edit db: State,
  edit tx: Tx,
  id: Text,
  change: Edit<Details>,
  warned_of: ExhibitIds = [],
) -> Details {
  spec before = old db
  claim succeeds
    == (before.exhibits.row(id) is some(was)
      and was.builder_id == old tx.user_id
      and asked_for(change, was.details) is some(asked)
      and if was.square is some(spot) and asked.noise > was.details.noise {
        warns_of_all(before, id, asked.noise, spot, warned_of)
      })

  claim if succeeds and before.exhibits.row(id) is some(was) {
    asked_for(change, was.details) == result
      and db.has_only_set(before, id, Exhibit { ..was, details: result })
  } else {
    identical(db, before)
  }

  claim if before.exhibits.row(id)?.square is none { identical(db.news, before.news) }

  // An exhibit that they weren't warned of ends up within its tolerance, or hears no more than it
  // did.
  claim every other: Placed {
    if is_unwarned(before, id, warned_of, other) {
      noise_at(db, other) <= max(other.details.tolerance, noise_at(before, other))
    }
  } by {
    if succeeds {
      saved_noise.changes_by_one_row(before, db, id, other)
      saved_noise.turning_down_adds_nothing(before, db, id, other)
    }
  }

  claim never uses store.Table.all

  saved = access.own_exhibit(db, tx.user_id, id)
  details = change.over(saved.details)
  if saved.square is some(spot)
      and details.noise > saved.details.noise
      and warnings.first_missed(db, id, details.noise, spot, warned_of) is some(missed) {
    fail calls.invalid(
      "At {details.noise}, {saved.details.name} would now bother {missed.details.name}, so your edit hasn't been saved."
    )
  }

  db.exhibits.put(id, Exhibit { ..saved, details })
  if saved.square is not none and details != saved.details {
    Details { name, noise, tolerance } = details
    news.announce(
      edit db,
      edit tx,
      "edited {name}, which now makes {noise} and tolerates {tolerance}",
    )
  }

  details
}

export mutation delete(edit db: State, edit tx: Tx, seen: Seen<OwnExhibit>) {
  spec before = old db
  claim succeeds == seen.value.is_saved_for(before, old tx.user_id)
  claim if succeeds { db.has_only_set(before, seen.value.id, none) } else { identical(db, before) }
  claim if seen.value.square is none { identical(db.news, before.news) }

  id = seen.value.id
  saved = access.own_exhibit(db, tx.user_id, id)
  seen.check_unchanged(OwnExhibit(id, saved))
  db.exhibits.remove(id)
  if saved.square is not none {
    news.announce(edit db, edit tx, "took {saved.details.name} off the floor")
  }
}
