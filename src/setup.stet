// The owner lists the stall's first dishes, and then opens the menu, which fixes its size.
import calls { Seen }
import server/backend { Staff, Tx }
import ./access
import ./dish { Dish, DishName, Listing }
import ./naming
import ./place { Place }
import ./state { State }

pub data FirstDish { key id: Text, name: Text, listing: Listing }

// Returns none once the menu is open.
export query dishes(staff: Staff, db: State) -> List<FirstDish>? {
  access.check_may_see_first_dishes(staff)
  if db.is_open() { none } else { first_dishes(db) }
}

fn first_dishes(db: State) -> List<FirstDish> {
  db.dishes.all()
    .to_list()
    .map(((id, saved)) => FirstDish { id, name: saved.name, listing: saved.listing })
}

export mutation add(_: Staff, edit db: State, edit tx: Tx, name: DishName, listing: Listing) {
  access.check_may_set_up(db, tx)
  naming.check_readable(name)
  if db.dish_named(name) is some((_, twin)) {
    fail calls.invalid("{twin.name} is already on your list.", field: "name")
  }

  db.dishes.insert(tx.new_id(), Dish { name, listing })
}

export mutation remove(_: Staff, edit db: State, edit tx: Tx, id: Text) {
  access.check_may_set_up(db, tx)
  db.remove_dish_if_unused(id)
}

// This can't be undone, so it's refused unless the list is just as the owner saw it.
export mutation open_menu(_: Staff, edit db: State, edit tx: Tx, seen: Seen<List<FirstDish>>) {
  access.check_may_set_up(db, tx)
  listed = first_dishes(db)
  seen.check_unchanged(listed)
  if listed.is_empty() { fail calls.invalid("Add a dish before you open the menu.") }
  for index, first in listed {
    db.menu.insert(first.id, Place { number: index + 1, since: tx.now })
  }
}
