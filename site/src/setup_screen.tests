import test_tabs { BrowserTab, css, open_tab }
import server/scenarios
import ../../src/account { signed_in }
import ../../src/main { play }

fn add_dish(tab: BrowserTab, name: Str, price: Str) {
  tab.type("Name", name)
  tab.type("Price ($)", price)
  tab.click("Add dish")
}

test "the owner lists dishes and opens the menu, which a visitor then sees"
    with scenarios, test_tabs {
  play(() => {
    tab = signed_in("owner").open_tab("/")
    tab.click("Set up the menu")
    expect tab.is_disabled("Open the menu")
    tab.click("Skewers")
    add_dish(tab, "Satay", "8")
    add_dish(tab, "Rojak", "4")
    add_dish(tab, "Chicken Rice", "4.5")
    tab.click("Remove Rojak")
    expect tab.texts(css(".list strong")) == ["1. Satay", "2. Chicken Rice"]
    tab.click("Open the menu")
    expect tab.is_visible("Open the menu with 2 dishes?")
    tab.click("Open it")
    expect tab.address() == "/"

    visitor = open_tab("/", browser: "visitor")
    expect visitor.texts(css(".place, .dish h2, .price"))
      == ["1", "Satay", "$8.00", "2", "Chicken Rice", "$4.50"]
    expect visitor.attribute(css(".dish:first-child img"), "src") == "/pictures/skewers.svg"
  })
}

test "a bad price or a repeated name is explained, and what was typed stays"
    with scenarios, test_tabs {
  play(() => {
    tab = signed_in("owner").open_tab("/setup")
    add_dish(tab, "Mee Siam", "0")
    expect tab.is_visible("Enter a price from $0.01 to $999.99.")
    add_dish(tab, "Mee Siam", "4")
    add_dish(tab, "mee-siam ", "5")
    expect tab.is_visible("Mee Siam is already on your list.") and tab.value("Price ($)") == "5"
  })
}
