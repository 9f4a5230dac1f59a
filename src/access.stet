// Who may see and do what. Queries and mutations get their rows from these functions, and don't
// test the user themselves.
import server/backend { User }
import ./state { Exhibit, State }

// The user's own exhibits with their ids, oldest first.
pub fn own_exhibits(db: State, user: User) -> List<(Text, Exhibit)> {
  db.exhibits.all_with_key(it => it.builder, user.id).to_list()
}
