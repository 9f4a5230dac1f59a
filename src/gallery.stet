// The gallery as everyone sees it.
import server/backend { User }
import server/store
import ../share/exhibit { Placed }
import ../share/floor { Floor }
import ./access
import ./state { State }

// The page works out the noise from this, so that it can show a change before that's saved.
pub data Plan { floor: Floor, exhibits: List<Placed> }

export query plan(_: User, db: State) -> Plan {
  claim succeeds and result.floor == db.floor and access.lists_the_floor(db, result.exhibits)
  claim never uses store.Table.all

  Plan { floor: db.floor, exhibits: access.on_floor(db) }
}
