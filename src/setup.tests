import test_tabs { css, open_tab }
import server/scenarios { TestClient }
import ./helpers { invited, menu_lines, open_stall, plain_listing, signed_in, submit_dish }
import ./main { play }
import ./menu

fn listed_for(owner: TestClient) -> List<FirstDish> { owner.send(Server.setup.dishes()) else [] }

test "an open menu can't be added to, taken from or opened again" with scenarios {
  play(() => {
    owner = open_stall()
    id = copy owner.send(Server.menu.items())[0].id
    for call in [
      Server.setup.add("Rojak", plain_listing),
      Server.setup.remove(id),
      Server.setup.open_menu(Seen.of([])),
    ] {
      expect owner.send(call) fails e and e.message.starts_with("The menu is already open.")
    }

    expect menu_lines() == ["1 Chicken Rice", "2 Laksa", "3 Satay"]
  })
}

test "the menu doesn't open empty, or with dishes that the owner hasn't seen" with scenarios {
  play(() => {
    owner = signed_in("owner")
    opening = Server.setup.open_menu(Seen.of([]))
    expect owner.send(opening) fails e and e.message == "Add a dish before you open the menu."
    owner.send(Server.setup.add("Laksa", plain_listing))
    expect owner.send(opening) fails e and e.code == "changed_elsewhere"
    expect menu_lines().is_empty()
  })
}

test "the first dishes need names that can be read, and told apart" with scenarios {
  play(() => {
    owner = signed_in("owner")
    owner.send(Server.setup.add("Chicken Rice", plain_listing))
    expect owner.send(Server.setup.add("Chicken\u{a0}Rice", plain_listing)) fails e
      and e.message == "Chicken Rice is already on your list."
    expect owner.send(Server.setup.add("\u{200b}", plain_listing)) fails e
      and e.message == "Enter a name that can be read."
    expect listed_for(owner).size == 1
  })
}

test "only the owner sets up the menu" with scenarios {
  play(() => {
    (owner, (mei, _)) = (signed_in("owner"), invited("mei", :family))
    owner.send(Server.setup.add("Laksa", plain_listing))
    listed = listed_for(owner)
    for call in [
      Server.setup.add("Rojak", plain_listing),
      Server.setup.remove(listed[0].id),
      Server.setup.open_menu(Seen.of(listed)),
    ] {
      expect mei.send(call) fails e and e.message == "Only the owner can do that."
    }
  })
}

// ## Through the page

test "the owner lists dishes and opens the menu, which a visitor then sees"
    with scenarios, test_tabs {
  play(() => {
    tab = signed_in("owner").open_tab("/")
    tab.click("Set up the menu")
    expect tab.is_disabled("Open the menu")
    tab.click("Skewers")
    submit_dish(tab, "Satay", "8", "Add dish")
    submit_dish(tab, "Rojak", "4", "Add dish")
    submit_dish(tab, "Chicken Rice", "4.5", "Add dish")
    tab.click("Remove Rojak")
    expect tab.texts(css(".list strong")) == ["1. Satay", "2. Chicken Rice"]
    tab.click("Open the menu")
    expect tab.is_visible("Open the menu with 2 dishes?")
    tab.click("Open it")
    expect tab.address() == "/"

    visitor = open_tab("/", browser: "visitor")
    expect visitor.texts(css(".place, .dish h2, .price"))
      == ["1", "Satay", "$8.00", "2", "Chicken Rice", "$4.50"]
    expect visitor.attribute(css(".dish:first-child img"), "src") == "/pictures/skewers.svg"
  })
}

test "a bad price or a repeated name is explained, and what was typed stays"
    with scenarios, test_tabs {
  play(() => {
    tab = signed_in("owner").open_tab("/setup")
    submit_dish(tab, "Mee Siam", "0", "Add dish")
    expect tab.is_visible("Enter a price from $0.01 to $999.99.")
    submit_dish(tab, "Mee Siam", "4", "Add dish")
    submit_dish(tab, "mee-siam ", "5", "Add dish")
    expect tab.is_visible("Mee Siam is already on your list.") and tab.value("Price ($)") == "5"
  })
}
