// The latest changes to the floor, so that a builder can tell why it has become louder. Everyone
// reads these, so nothing that happens in a workshop is announced.
import server/backend { Tx, User }
import ../share/floor { Dab }
import ./account
import ./state { Announcement, State }

const most_kept = 8

pub data Item { key id: Text, at: Moment, text: Text }

// Newest first.
export query latest(_: User, db: State) -> List<Item> {
  db.news.reversed().map(saved => Item {
    id: saved.id,
    at: saved.at,
    text: "{account.name_of(db, saved.user_id)} {saved.deed}",
  })
}

// `deed` follows the user's name, as in "moved Drum from A1 to B2".
pub fn announce(edit db: State, edit tx: Tx, deed: Str) {
  db.news.push(Announcement { id: tx.new_id(), at: tx.now, user_id: tx.user_id, deed })
  if db.news.size > most_kept { _ = db.news.remove(0) }
}

// Don't reword these. `announce_stroke` knows a stroke in the saved news only by its words, so it
// wouldn't know one that an earlier release saved. Nor may any other deed have the same words.
const plain_stroke = "changed the walkways or partitions"
const entrance_stroke = "changed the entrances, walkways or partitions"

// A run of a designer's strokes counts as one, or it would push out everything else.
pub fn announce_stroke(edit db: State, edit tx: Tx, changes: [Dab]) {
  var is_of_entrances = changes.any(dab => dab.was == :entrance or dab.now == :entrance)
  if db.news.last() is some(last)
      and last.user_id == tx.user_id
      and (last.deed == plain_stroke or last.deed == entrance_stroke) {
    is_of_entrances = is_of_entrances or last.deed == entrance_stroke
    _ = db.news.pop()
  }

  announce(edit db, edit tx, if is_of_entrances { entrance_stroke } else { plain_stroke })
}
