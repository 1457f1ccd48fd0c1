import calls { ExportCall }
import tasks
import test_tabs { BrowserTab, css }
import server/scenarios { anonymous, becomes_true, kill, start, stored_rows, wait }
import ./helpers {
  day, decide, invited, joined, open_stall, plain_listing, proposal, refusal, signed_in, tasted,
}
import ./main { play }
import ./setup

test "a dish that's on the menu or in a challenge can't be proposed, however it's spelled"
    with scenarios {
  play(() => {
    (_, ann) = (open_stall(), joined("ann"))
    expect refusal(ann, proposal("Mee Siam", "Laksa")) == ""
    expect refusal(ann, proposal("Otah", "Laksa"))
      == "Laksa is already being challenged by Mee Siam."
    expect refusal(ann, proposal("MEE  siam", "Satay")) == "Mee Siam is already challenging Laksa."
    expect refusal(ann, proposal("satay", "Satay")) == "Satay is already on the menu."
    expect refusal(ann, proposal("Otah", "Satay")) == ""
  })
}

test "an odd space, an odd hyphen or an unseen character doesn't make a new dish" with scenarios {
  play(() => {
    owner = open_stall()
    for gap in ["\u{a0}", "\t", "\u{2011}"] {
      expect refusal(owner, proposal("Chicken{gap}Rice", "Satay"))
        == "Chicken Rice is already on the menu."
    }

    expect refusal(owner, proposal("Lak\u{200b}sa", "Satay")) == "Laksa is already on the menu."
    expect refusal(owner, proposal("Otah", "Laksa")) == ""
    expect refusal(owner, proposal("O\u{200b}tah", "Satay")) == "Otah is already challenging Laksa."
    expect stored_rows("dishes").size == 4
  })
}

test "a name that shows nothing, or shows its letters backward, is refused" with scenarios {
  play(() => {
    owner = open_stall()
    for name in ["\u{200b}", "\u{3164}", " - ", "\u{202e}askaL"] {
      expect owner.send(proposal(name, "Satay")) fails e
        and e.message == "Enter a name that can be read."
        and e.field == "name"
    }
  })
}

test "a name that's drawn like another dish's doesn't make a new dish" with scenarios {
  (name, reason) = each(
    ("Ah Ma\u{2019}s Curry", "Ah Ma's Curry is already on the menu."),
    ("\u{2067}a\u{200f}s\u{200f}k\u{200f}a\u{200f}L\u{2069}", "Enter a name that can be read."),
    ("L\u{430}ksa", "Don't mix English letters with ones that look like them, such as Russian."),
  )
  play(() => {
    owner = open_stall(names: ["Ah Ma's Curry", "Laksa", "Satay"])
    expect refusal(owner, proposal(name, "Satay")) == reason
  })
}

test "nothing can be proposed until the menu is open" with scenarios {
  play(() => {
    signed_in("owner").send(Server.setup.add("Laksa", plain_listing))
    call = Server.proposals.new_dish("", "Laksa", plain_listing, "", day("2027-03-02"))
    expect refusal(joined("ann"), call) == "The menu isn't up yet."
  })
}

test "of three people who propose with one dish at the same moment, one succeeds" with scenarios {
  set_time_limit(2m)
  pairs = each(
    [("Otah", "Laksa"), ("Rojak", "Laksa"), ("Popiah", "Laksa")],
    [("Otah", "Laksa"), ("otah", "Satay"), ("OTAH", "Chicken Rice")],
    [("Mee Siam", "Laksa"), ("Mee\u{a0}Siam", "Satay"), ("Mee\u{2011}Siam", "Chicken Rice")],
  )
  play(() => {
    crew = [open_stall(), joined("ann"), joined("bo")]
    racing = pairs.map(((name, incumbent)) => proposal(name, incumbent))
    simulate(only: [], () => {
      replies = tasks.map_index(crew.size, i => crew[i].post_call(racing[i]))
      expect replies.count(reply => reply.status() == 200) == 1
      expect replies.count(reply => reply.contains("is already")) == 2
    })

    expect stored_rows("challenges").size == 1 and stored_rows("dishes").size == 4
  })
}

test "a tasting is from today to sixty days on, by Singapore's calendar" with scenarios {
  play(() => {
    owner = open_stall()
    wait(7h)  // It's now 2 March there, and still 1 March in UTC.
    expect refusal(owner, proposal("Otah", "Laksa", "2027-03-01")) == "That day has already passed."
    expect refusal(owner, proposal("Otah", "Laksa", "2027-05-02"))
      == "Hold the tasting within 60 days."
    expect refusal(owner, proposal("Otah", "Laksa", "2027-03-02")) == ""
    expect refusal(owner, proposal("Rojak", "Satay", "2027-05-01")) == ""
  })
}

test "its proposer or the family can move a tasting, but not over another's change" with scenarios {
  play(() => {
    (_, ann, bo, (mei, _)) = (open_stall(), joined("ann"), joined("bo"), invited("mei", :family))
    id = ann.send(proposal("Otah", "Laksa", "2027-03-05"))
    expect refusal(bo, move(id, "2027-03-05", "2027-03-06"))
      == "Only its proposer or the family can move a tasting."
    expect refusal(ann, move(id, "2027-03-05", "2027-02-28")) == "That day has already passed."
    expect refusal(ann, move(id, "2027-03-05", "2027-03-06")) == ""
    expect mei.send(move(id, "2027-03-05", "2027-03-07")) fails e and e.code == "changed_elsewhere"
    expect refusal(mei, move(id, "2027-03-06", "2027-03-07")) == ""
  })
}

fn move(id: Str, from: Str, to: Str) -> ExportCall<time.Date> {
  Server.proposals.move_tasting(id, Edit.of(day(from), day(to)))
}

test "its proposer or the owner can withdraw a challenge, which frees both dishes" with scenarios {
  play(() => {
    (owner, ann, (mei, _)) = (open_stall(), joined("ann"), invited("mei", :family))
    for person in [copy ann, owner] {
      withdrawal = Server.proposals.withdraw(ann.send(proposal("Otah", "Laksa")))
      expect anonymous().send(withdrawal) fails e and e.kind is :signed_out
      expect refusal(mei, withdrawal) == "Only its proposer or the owner can withdraw a challenge."
      person.send(withdrawal)
      expect refusal(person, withdrawal).ends_with("It may have been withdrawn.")
    }
  })
}

test "a proposal that's sent again after a restart is saved once" with scenarios {
  play(() => {
    same_call = open_stall().with_header("idempotency-key", "k1")
    id = same_call.send(proposal("Otah", "Laksa"))
    kill()
    start([])
    expect same_call.send(proposal("Otah", "Laksa")) == id
    expect stored_rows("challenges").size == 1
  })
}

// ## Through the page

fn fill_in(tab: BrowserTab, name: Str) {
  tab.type("Name", name)
  tab.type("Price ($)", "3.5")
}

test "a helper challenges a dish from the menu, once, whatever the network does"
    with scenarios, test_tabs {
  play(() => {
    (_, tab) = (open_stall(), joined("ann").open_tab("/"))
    tab.click("Challenge Laksa")
    fill_in(tab, "Otah")
    tab.type("Why should it get on?", "Regulars keep asking.")
    tab.set_network(each(:ok, :lost_request(1), :lost_reply(1)))
    tab.click("Propose it")
    wait(45s)
    expect tab.texts(css(".corner .name, .corner strong")) == ["Otah", "$3.50", "Laksa", "$5.00"]
    expect tab.is_visible("“Regulars keep asking.”") and tab.is_visible("Tasting on 2 Mar 2027")
    tab.click("Menu")
    expect tab.is_visible("Challenge Satay") and not tab.is_visible("Challenge Laksa")
    expect stored_rows("challenges").size == 1
  })
}

test "whoever is beaten to a dish is told, keeps their typing, and can pick another"
    with scenarios, test_tabs {
  play(() => {
    (owner, tab) = (open_stall(), joined("ann").open_tab("/challenges"))
    tab.click("Propose a dish")
    fill_in(tab, "Otah")
    tab.click("Propose it")
    expect tab.is_visible("Choose the dish that it should replace.")

    tab.click("Replace Laksa")
    tab.set_network(:late_request(2s))
    tab.click("Propose it")
    _ = owner.send(proposal("Rojak", "Laksa"))
    expect becomes_true(10s, () => tab.is_visible("Laksa is already being challenged by Rojak."))
    tab.set_network(:ok)
    wait(5s)
    expect tab.is_disabled("Replace Laksa")
    tab.click("Replace Satay")
    tab.click("Propose it")
    expect tab.is_visible("Otah vs Satay")
  })
}

test "a comeback is offered only to dishes that are off the menu and free"
    with scenarios, test_tabs {
  play(() => {
    owner = open_stall()
    decide([copy owner], tasted(owner, "Otah", "Laksa"), [:challenger])
    _ = owner.send(proposal("Rojak", "Satay"))
    tab = owner.open_tab("/")
    tab.click("Challenge Otah")
    tab.click("A comeback")
    expect tab.count(css("option")) == 2
    tab.type("Dish to bring back", "Laksa")
    tab.click("Propose it")
    expect tab.is_visible("Laksa vs Otah")
  })
}

test "a look at the comebacks doesn't wipe a new dish that's half typed" with scenarios, test_tabs {
  play(() => {
    tab = open_stall().open_tab("/challenges/new")
    fill_in(tab, "Otah")
    tab.click("A comeback")
    tab.click("A new dish")
    expect (tab.value("Name"), tab.value("Price ($)")) == ("Otah", "3.5")
  })
}

// What can happen while a proposal is being typed, short of sending it or leaving the screen.
type Distraction = switch_tabs | arrow_key | pick_incumbent | rival_proposal | outage

test "whatever happens meanwhile, each form keeps what was typed" (distractions: [Distraction; 4])
    with scenarios, test_tabs {
  set_time_limit(2m)
  play(() => {
    owner = open_stall()
    decide([copy owner], tasted(owner, "Prata", "Laksa"), [:challenger])
    tab = owner.open_tab("/challenges/new")
    fill_in(tab, "Otah")
    tab.type("Description", "Fish cake.")
    tab.click("Skewers")
    type_challenge(tab, "It's quick.", "2027-03-05")
    tab.click("A comeback")
    tab.type("Dish to bring back", "Laksa")
    type_challenge(tab, "It's missed.", "2027-03-06")
    chosen = tab.value("Dish to bring back")

    for distraction in distractions {
      match distraction {
        :switch_tabs => tab.click(css("[role=tab][aria-selected=false]"))
        :arrow_key => tab.press_in(css("[role=tab][aria-selected=true]"), "arrowright")
        :pick_incumbent => tab.click("Replace Prata")
        :rival_proposal => { _ = owner.post_call(proposal("Rojak", "Satay")) }
        :outage => tab.set_network(:offline)
      }

      wait(5s)
      tab.set_network(:ok)
    }

    tab.click("A new dish")
    expect ["Name", "Price ($)", "Description"].map(label => tab.value(label))
      == ["Otah", "3.5", "Fish cake."]
    expect tab.is_checked("Skewers") and typed_challenge(tab) == ("It's quick.", "2027-03-05")
    tab.click("A comeback")
    expect tab.value("Dish to bring back") == chosen
    expect typed_challenge(tab) == ("It's missed.", "2027-03-06")
  })
}

fn type_challenge(tab: BrowserTab, pitch: Str, tasting_on: Str) {
  tab.type("Why should it get on?", pitch)
  tab.type("Tasting day", tasting_on)
}

fn typed_challenge(tab: BrowserTab) -> (Text, Text) {
  (tab.value("Why should it get on?"), tab.value("Tasting day"))
}
