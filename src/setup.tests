import server/scenarios { TestClient, anonymous }
import ./account { signed_in }
import ./main { play }
import ./people { invited }
import ./menu

pub const plain_listing = Listing { price: 5.00 }

// Opens a menu of Chicken Rice, Laksa and Satay, and returns the owner.
pub fn open_stall() -> TestClient {
  owner = signed_in("owner")
  for name in ["Chicken Rice", "Laksa", "Satay"] {
    owner.send(Server.setup.add(name, plain_listing))
  }

  owner.send(Server.setup.open_menu(Seen.of(listed_for(owner))))
  owner
}

pub fn menu_lines() -> List<Text> {
  anonymous().send(Server.menu.items()).map(item => "{item.number} {item.name}")
}

fn listed_for(owner: TestClient) -> List<FirstDish> { owner.send(Server.setup.dishes()) else [] }

test "an open menu can't be added to, taken from or opened again" with scenarios {
  play(() => {
    owner = open_stall()
    id = copy owner.send(Server.menu.items())[0].id
    for call in [
      Server.setup.add("Rojak", plain_listing),
      Server.setup.remove(id),
      Server.setup.open_menu(Seen.of([])),
    ] {
      expect owner.send(call) fails e and e.message.starts_with("The menu is already open.")
    }

    expect menu_lines() == ["1 Chicken Rice", "2 Laksa", "3 Satay"]
  })
}

test "the menu doesn't open empty, or with dishes that the owner hasn't seen" with scenarios {
  play(() => {
    owner = signed_in("owner")
    opening = Server.setup.open_menu(Seen.of([]))
    expect owner.send(opening) fails e and e.message == "Add a dish before you open the menu."
    owner.send(Server.setup.add("Laksa", plain_listing))
    expect owner.send(opening) fails e and e.code == "changed_elsewhere"
    expect menu_lines().is_empty()
  })
}

test "only the owner sets up the menu" with scenarios {
  play(() => {
    (owner, (mei, _)) = (signed_in("owner"), invited("mei", :family))
    owner.send(Server.setup.add("Laksa", plain_listing))
    listed = listed_for(owner)
    for call in [
      Server.setup.add("Rojak", plain_listing),
      Server.setup.remove(listed[0].id),
      Server.setup.open_menu(Seen.of(listed)),
    ] {
      expect mei.send(call) fails e and e.message == "Only the owner can do that."
    }
  })
}
