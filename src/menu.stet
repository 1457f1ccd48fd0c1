// The public menu.
import server/backend { User }
import ./dish { Listing }
import ./state { State }

pub data MenuItem { key id: Text, name: Text, listing: Listing }

export query items(_user: User?, db: State) -> List<MenuItem> by anyone {
  db.dishes.all()
    .map(row => MenuItem { id: row.key(), name: row.value().name, listing: row.value().listing })
}
