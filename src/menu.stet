// The public menu.
import server/backend { User }
import ./dish { Listing }
import ./state { State }

pub data MenuItem { key id: Text, number: Int, name: Text, listing: Listing }

export query items(_user: User?, db: State) -> List<MenuItem> by anyone {
  found = db.menu.all().to_list().map(((id, place)) => {
    saved = db.dish(id)
    MenuItem { id, number: place.number, name: saved.name, listing: saved.listing }
  })

  found.sorted_by(item => item.number)
}
