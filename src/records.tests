import test_tabs { BrowserTab, css, open_tab }
import server/scenarios { wait }
import ./helpers {
  day, decide, dish_id, joined, open_stall, opening_for_all, otah_proposed, plain_listing, proposal,
  signed_in, tasted,
}
import ./main { play }
import ./proposals
import ./setup

test "the menu shows each dish's defenses, and when it can next be challenged"
    with scenarios, test_tabs {
  play(() => {
    crew = [open_stall(), joined("ann")]
    decide(crew, tasted(crew[0], "Otah", "Chicken Rice"), [:challenger, :challenger])
    decide(crew, tasted(crew[0], "Rojak", "Laksa"), [:challenger, :incumbent])
    _ = crew[1].send(proposal("Popiah", "Satay"))
    tab = open_tab("/")
    expect tab.texts(css(".dish h2")) == ["Otah", "Laksa", "Satay"]
    expect tab.texts(css(".defenses")) == ["No defenses yet", "1 defense", "No defenses yet"]
    expect tab.texts(css(".standing"))
      == ["Can be challenged now", "Safe until 31 Mar 2027, 5:01pm", "Challenged by Popiah"]
    tab.close()

    wait(720h)
    expect open_tab("/").texts(css(".standing"))[1] == "Can be challenged now"
  })
}

test "a dish keeps its record through a defeat and a comeback" with scenarios, test_tabs {
  play(() => {
    var crew = [open_stall(), joined("ann"), joined("bo")]
    laksa = dish_id("Laksa")
    decide(crew, tasted(crew[0], "Rojak", "Laksa"), [:challenger, :incumbent])
    wait(728h)  // It's now 1 April in Singapore, and still 31 March in UTC.
    crew = [signed_in("owner"), signed_in("ann"), signed_in("bo")]
    decide(crew, tasted(crew[0], "Otah", "Laksa"), [:challenger, :incumbent, :challenger])
    comeback =
      crew[1].send(Server.proposals.comeback(dish_id("Satay"), laksa, "", day("2027-04-01")))
    crew[0].send(opening_for_all(crew[0], comeback))
    wait(24h)
    decide(crew, comeback, [:challenger, :challenger])

    tab = open_tab("/")
    tab.click("Laksa")
    expect tab.texts(css(".stats dd")) == ["1", "$5.00", "3", "2 Apr 2027"]
    expect tab.texts(css(".score")) == ["2–0", "2–1", "1–1"]
    expect tab.texts(css(".results strong"))
      == ["Laksa replaced Satay", "Otah replaced Laksa", "Laksa held off Rojak on a tie"]
    expect tab.texts(css(".results small")) == ["2 Apr 2027", "1 Apr 2027", "1 Mar 2027"]
  })
}

test "the records list every dish once the menu is open, most defenses first"
    with scenarios, test_tabs {
  play(() => {
    crew = [open_stall()]
    decide(crew, tasted(crew[0], "Rojak", "Satay"), [:incumbent])
    _ = crew[0].send(proposal("Otah", "Laksa"))
    tab = open_tab("/dishes")
    expect tab.texts(css(".row-link")) == ["Satay", "Chicken Rice", "Laksa", "Rojak", "Otah"]
    expect tab.texts(css("tbody td:last-child")) == ["1", "0", "0", "0", "0"]
    expect tab.texts(css(".standing"))[3..] == ["Off the menu", "Challenging Laksa"]
  })
}

test "the owner's first list isn't public until the menu is open" with scenarios, test_tabs {
  play(() => {
    signed_in("owner").send(Server.setup.add("Laksa", plain_listing))
    expect open_tab("/dishes").is_visible("There are no dishes yet.")
  })
}

test "a visitor finds a dish by part of its name, until its challenge is withdrawn"
    with scenarios, test_tabs {
  play(() => {
    (crew, id) = otah_proposed()
    visitor = open_tab("/dishes", browser: "visitor")
    expect search(visitor, "sat") == ["Satay"]
    expect search(visitor, "pizza") == []
    expect search(visitor, "OTA") == ["Otah"]
    expect visitor.texts(css(".standing")) == ["Challenging Laksa"]

    visitor.click("Otah")
    expect visitor.texts(css("h1")) == ["Otah"]
    crew.ann.send(Server.proposals.withdraw(id))
    visitor.reload()
    expect visitor.texts(css("h1")) == ["The stall has no such dish."]
  })
}

fn search(tab: BrowserTab, text: Str) -> List<Text> {
  tab.type("Find a dish", text)
  wait(1s)
  tab.texts(css(".row-link"))
}
