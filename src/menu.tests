import test_tabs { css, open_tab }
import server/scenarios
import ./helpers { dish_id, invited, joined, open_stall, plain_listing, refusal }
import ./main { play }
import ./signboard { Signboard }

test "a visitor to a new stall is told that it has no menu yet" with scenarios, test_tabs {
  play(() => { expect open_tab("/").is_visible("The menu isn't up yet.") })
}

test "the owner writes the signboard, and nobody else can" with scenarios, test_tabs {
  play(() => {
    (tab, (mei, _)) = (open_stall().open_tab("/"), invited("mei", :family))
    tab.click("Edit the signboard")
    tab.type("Stall's name", "Ah Seng's")
    tab.type("Opening hours", "7am to 2pm")
    tab.click("Save")
    theirs = mei.open_tab("/")
    expect theirs.texts(css(".sign h1, .sign p, .sign button")) == ["Ah Seng's", "7am to 2pm"]

    sign = mei.send(Server.signboard.get())
    change = Edit.of(sign, Signboard { name: "Mei's" })
    expect refusal(mei, Server.signboard.update(change)) == "Only the owner can do that."
  })
}

test "the family change a price, but not over one another's change" with scenarios, test_tabs {
  play(() => {
    (owner, (mei, _)) = (open_stall(), invited("mei", :family))
    tab = mei.open_tab("/dishes/{dish_id("Laksa")}")
    tab.click("Edit")
    tab.type("Price ($)", "5.50")
    tab.click("Save")
    expect owner.send(cheaper_laksa()) fails e and e.code == "changed_elsewhere"
    expect open_tab("/").texts(css(".price")) == ["$5.00", "$5.50", "$5.00"]
  })
}

test "a helper can't change a price" with scenarios, test_tabs {
  play(() => {
    (_, ann) = (open_stall(), joined("ann"))
    expect not ann.open_tab("/dishes/{dish_id("Laksa")}").is_visible("Edit")
    expect ann.send(cheaper_laksa()) fails e and e.kind is :forbidden
  })
}

fn cheaper_laksa() -> calls.ExportCall<Listing> {
  Server.menu.update_listing(dish_id("Laksa"), Edit.of(plain_listing, Listing { price: 1.00 }))
}
