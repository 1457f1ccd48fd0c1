import calls { ExportCall }
import test_tabs { BrowserTab, css }
import server/scenarios { TestClient }
import ./account { joined, signed_in }
import ./challenges
import ./main { play }
import ./notes
import ./people { id_of, invited }
import ./proposals { proposal, refusal }
import ./setup { open_stall }
import ./voting

// Mei is family, and the others are helpers. `id` is that of Otah's challenge to Laksa.
pub data Five {
  owner: TestClient,
  mei: TestClient,
  ann: TestClient,
  bo: TestClient,
  cy: TestClient,
  id: Text,
}

pub fn crew_of_five() -> Five {
  (owner, (mei, _)) = (open_stall(names: ["Laksa", "Satay"]), invited("mei", :family))
  (ann, bo, cy) = (joined("ann"), joined("bo"), joined("cy"))
  Five { id: ann.send(proposal("Otah", "Laksa")), owner, mei, ann, bo, cy }
}

// The call that opens a challenge's vote with these people on its roll.
pub fn opening(id: Str, names: [Str]) -> ExportCall<()> {
  owner = signed_in("owner")
  Server.voting.open_vote(id, names.map(name => id_of(owner, name)))
}

pub fn Five.tab(self, person: TestClient) -> BrowserTab { person.open_tab("/challenges/{@id}") }

const three_needed = "3 tasters are needed, which is more than half of the crew."
const only_crew = "Only the crew can be on a roll, and not someone who's disabled or only invited."
const not_on_roll = "You aren't on this vote's roll of tasters. The owner can add you."

test "a roll has more than half of those who can sign in, and nobody else"
    with scenarios, test_tabs {
  play(() => {
    five = crew_of_five()
    five.owner.send(Server.people.invite("di", "di@example.com", :helper))
    five.owner.send(Server.people.set_disabled(invited("ed").1, true))
    tab = five.tab(five.mei)
    tab.click("We've tasted both")
    expect tab.texts(css("dialog label")) == ["Owner", "mei", "ann", "bo", "cy"]
    expect ticked(tab) == []
    for name in ["mei", "ann"] { tab.click(name) }
    tab.click("Open the vote")
    expect tab.has_text(css("dialog"), three_needed) and ticked(tab) == ["mei", "ann"]

    expect refusal(five.mei, opening(five.id, [])) == three_needed
    expect refusal(five.mei, opening(five.id, ["mei", "ann", "ann"])) == three_needed
    for outsider in ["di", "ed"] {
      expect refusal(five.mei, opening(five.id, ["mei", "ann", "bo", outsider])) == only_crew
    }

    expect refusal(five.mei, Server.voting.open_vote(five.id, ["", "x", "y"])) == only_crew
    expect refusal(five.ann, opening(five.id, ["owner", "mei", "ann", "bo", "cy"]))
      == "Only the family can open a vote."
    expect five.ann.send(Server.challenges.one(five.id)).progress is :awaiting_tasting(_)

    for name in ["mei", "bo", "cy"] { tab.click(name) }
    tab.click("Open the vote")
    expect tab.is_visible("0 of 3 voted") and tab.texts(css(".voter")) == ["ann", "bo", "cy"]
    expect refusal(five.mei, Server.voting.cast(five.id, :challenger)) == not_on_roll
  })
}

fn ticked(tab: BrowserTab) -> List<Text> {
  tab.texts(css("dialog label")).filter(name => tab.is_checked(name))
}

test "ticks that were cancelled don't come back" with scenarios, test_tabs {
  play(() => {
    five = crew_of_five()
    tab = five.tab(five.mei)
    tab.click("We've tasted both")
    tab.click("ann")
    tab.click("Cancel")
    if each(false, true) { tab.reload() }
    tab.click("We've tasted both")
    expect ticked(tab) == []
  })
}

test "half of the crew are too few for a roll" with scenarios {
  play(() => {
    five = crew_of_five()
    five.owner.send(Server.people.set_disabled(id_of(five.owner, "cy"), true))
    expect refusal(five.mei, opening(five.id, ["mei", "ann"])) == three_needed
    expect refusal(five.mei, opening(five.id, ["mei", "ann", "ann", "bo"])) == ""
    expect five.ann.send(Server.voting.voters(five.id)).size == 3
  })
}

test "someone who isn't on the roll can read and write notes, but has no ballot or reminder"
    with scenarios, test_tabs {
  play(() => {
    five = crew_of_five()
    five.mei.send(opening(five.id, ["mei", "ann", "bo"]))
    for person in [five.cy, five.owner] {
      tab = five.tab(person)
      expect tab.count(css(".ballot, .waiting")) == 0
        and tab.texts(css(".badge")) == ["Being voted on"]
      expect tab.has_text(css("main"), "You aren't on the roll, so you have no ballot.")
      expect tab.has_text(css("main"), "the owner can add you.")
      expect tab.texts(css(".voter")) == ["mei", "ann", "bo"]
      tab.visit("/challenges")
      expect tab.texts(css(".open .badge")) == ["Being voted on"]
      expect refusal(person, Server.voting.cast(five.id, :challenger)) == not_on_roll
    }

    five.cy.send(Server.notes.add(five.id, "It smelled good."))
    expect five.ann.send(Server.notes.list(five.id)).map(it => copy it.author) == ["cy"]
  })
}
