import calls
import tasks
import test_tabs { BrowserTab, css, open_tab }
import time
import server/scenarios { anonymous, becomes_true, checkpoint, kill, move_clock, start, wait }
import ./challenge { Side }
import ./challenges
import ./helpers {
  adding, challenge_tab, Crew, day, dish_id, invited, joined, mailed_code, menu_lines, open_stall,
  opening, otah_in_vote, otah_proposed, proposal, refusal, signed_in,
}
import ./main { play }
import ./notes
import ./people
import ./proposals
import ./records
import ./reset
import ./voting

const three_needed = "3 tasters are needed, which is more than half of the crew."
const only_crew = "Only the crew can be on a roll, and not someone who's disabled or only invited."
const not_on_roll = "You aren't on this vote's roll of tasters. The owner can add you."

test "a roll has more than half of those who can sign in, and nobody else"
    with scenarios, test_tabs {
  play(() => {
    (crew, id) = otah_proposed()
    crew.owner.send(Server.people.invite("di", "di@example.com", :helper))
    crew.owner.send(Server.people.set_disabled(invited("ed").1, true))
    tab = challenge_tab(crew.mei, id)
    tab.click("We've tasted both")
    expect tab.texts(css("dialog label")) == ["Owner", "mei", "ann", "bo", "cy"]
    expect ticked(tab) == []
    for name in ["mei", "ann"] { tab.click(name) }
    tab.click("Open the vote")
    expect tab.has_text(css("dialog"), three_needed) and ticked(tab) == ["mei", "ann"]

    expect refusal(crew.mei, opening(id, [])) == three_needed
    expect refusal(crew.mei, opening(id, ["mei", "ann", "ann"])) == three_needed
    for outsider in ["di", "ed"] {
      expect refusal(crew.mei, opening(id, ["mei", "ann", "bo", outsider])) == only_crew
    }

    expect refusal(crew.mei, Server.voting.open_vote(id, ["", "x", "y"])) == only_crew
    expect refusal(crew.ann, opening(id, ["owner", "mei", "ann", "bo", "cy"]))
      == "Only the family can open a vote."
    expect crew.ann.send(Server.challenges.one(id)).progress is :awaiting_tasting(_)

    for name in ["mei", "bo", "cy"] { tab.click(name) }
    tab.click("Open the vote")
    expect tab.is_visible("0 of 3 voted, 2 needed")
      and tab.texts(css(".voter")) == ["ann", "bo", "cy"]
    expect refusal(crew.mei, Server.voting.cast(id, :challenger)) == not_on_roll
  })
}

fn ticked(tab: BrowserTab) -> List<Text> {
  tab.texts(css("dialog label")).filter(name => tab.is_checked(name))
}

test "ticks that were cancelled don't come back" with scenarios, test_tabs {
  play(() => {
    (crew, id) = otah_proposed()
    tab = challenge_tab(crew.mei, id)
    tab.click("We've tasted both")
    tab.click("ann")
    tab.click("Cancel")
    if each(false, true) { tab.reload() }
    tab.click("We've tasted both")
    expect ticked(tab) == []
  })
}

test "in a crew of four, two are too few for a roll, and a roll of all four needs three ballots"
    with scenarios, test_tabs {
  play(() => {
    (crew, id) = otah_proposed()
    crew.owner.send(crew.disabling("cy"))
    expect refusal(crew.mei, opening(id, ["mei", "ann"])) == three_needed
    crew.mei.send(opening(id, ["owner", "mei", "ann", "ann", "ann", "bo"]))
    expect challenge_tab(crew.ann, id).is_visible("0 of 4 voted, 3 needed")
  })
}

test "someone who isn't on the roll can read and write notes, but has no ballot or reminder"
    with scenarios, test_tabs {
  play(() => {
    (crew, id) = otah_in_vote()
    owner_not_on_roll = "You aren't on this vote's roll of tasters. You can add yourself."
    for (person, remedy, reason) in [
      (crew.cy, "the owner can add you.", not_on_roll),
      (crew.owner, "you can add yourself.", owner_not_on_roll),
    ] {
      tab = challenge_tab(person, id)
      expect tab.count(css(".ballot, .waiting")) == 0
        and tab.texts(css(".badge")) == ["Being voted on"]
      expect tab.is_visible(
        "You aren't on the roll, so you have no ballot. If you tasted both dishes, {remedy}"
      )
      expect tab.texts(css(".voter")) == ["mei", "ann", "bo"]
      tab.visit("/challenges")
      expect tab.texts(css(".open .badge")) == ["Being voted on"]
      expect refusal(person, Server.voting.cast(id, :challenger)) == reason
    }

    crew.cy.send(Server.notes.add(id, "It smelled good."))
    expect crew.ann.send(Server.notes.list(id)).map(it => copy it.author) == ["cy"]
  })
}

test "only an owner adds someone to the roll, who can then vote" with scenarios, test_tabs {
  play(() => {
    (crew, id) = otah_proposed()
    expect refusal(crew.owner, adding(id, "cy")) == "Voting opens after the tasting."
    crew.mei.send(opening(id, ["mei", "ann", "bo"]))
    for person in [crew.mei, crew.cy] {
      expect refusal(person, adding(id, "cy")) == "Only the owner can add someone to the roll."
      expect not challenge_tab(person, id).is_visible("Add to the roll")
    }

    (office, tab) = (challenge_tab(crew.owner, id), challenge_tab(crew.cy, id))
    expect office.texts(css("option")) == ["Choose one of the crew", "Owner", "cy"]
    office.type("Someone else who tasted both", "cy")
    office.click("Add to the roll")
    crew.owner.send(adding(id, "cy"))
    expect becomes_true(
      5s,
      () => tab.is_visible("0 of 4 voted, 2 needed") and tab.is_visible("Needs your vote"),
    )
    expect tab.texts(css(".waiting")) == ["1"]
    wait(1s)
    tab.click("Vote for Otah")
    crew.ann.send(Server.voting.cast(id, :challenger))
    crew.owner.send(Server.voting.close(id))
    expect becomes_true(5s, () => tab.is_visible("Otah replaced Laksa"))
    expect tab.texts(css(".bar span")) == ["2 votes", "0 votes"]
    expect refusal(crew.owner, adding(id, "owner")) == "The owner has already closed this vote."
  })
}

test "an owner can add themselves, but nobody from outside the crew" with scenarios, test_tabs {
  play(() => {
    (crew, id) = otah_in_vote()
    crew.owner.send(Server.people.invite("di", "di@example.com", :helper))
    crew.owner.send(crew.disabling("cy"))
    for call in [adding(id, "di"), adding(id, "cy"), Server.rolls.add(id, "nobody")] {
      expect refusal(crew.owner, call) == only_crew
    }

    office = challenge_tab(crew.owner, id)
    office.type("Someone else who tasted both", "Owner")
    office.click("Add to the roll")
    expect office.is_visible("Vote for Otah") and not office.is_visible("Add to the roll")
  })
}

test "a taster who is disabled stays on the roll, and can't be added again"
    with scenarios, test_tabs {
  play(() => {
    (crew, id) = otah_in_vote()
    crew.owner.send(crew.disabling("bo"))
    expect refusal(crew.owner, adding(id, "bo")) == only_crew
    office = challenge_tab(crew.owner, id)
    expect office.texts(css(".voter")) == ["mei", "ann", "bo"]
    expect office.is_visible("0 of 3 voted, 2 needed")
    expect office.texts(css("option")) == ["Choose one of the crew", "Owner", "cy"]
  })
}

test "of two people who open a vote at the same moment, one's roll stands" with scenarios {
  set_time_limit(2m)
  play(() => {
    (crew, id) = otah_proposed()
    racing = [
      crew.mei.new_call(opening(id, ["mei", "ann", "bo"])),
      crew.owner.new_call(opening(id, ["owner", "bo", "cy"])),
    ]
    simulate(only: [], () => {
      replies = tasks.map_index(2, i => racing[i].send())
      winner = if replies[0].status() == 200 { 0 } else { 1 }
      expect replies[winner].status() == 200 and replies[1 - winner].contains("under way")
      expect crew.ann.send(Server.voting.voters(id)).map(it => copy it.name)
        == if winner == 0 { ["mei", "ann", "bo"] } else { ["Owner", "bo", "cy"] }
    })
  })
}

test "two tasters who are added at the same moment are both on the roll" with scenarios {
  set_time_limit(2m)
  play(() => {
    (crew, id) = otah_in_vote()
    racing = ["owner", "cy"].map(name => crew.owner.new_call(adding(id, name)))
    simulate(only: [], () => {
      expect tasks.map_index(2, i => racing[i].send().status()) == [200, 200]
      expect crew.ann.send(Server.voting.voters(id)).size == 5
    })
  })
}

// ## Enough ballots

const one_more = "Too few have voted. 1 more ballot is needed."

test "a vote is closed once most of its roll have voted, and then keeps that roll"
    with scenarios, test_tabs {
  play(() => {
    (crew, id) = otah_in_vote()
    closing = Server.voting.close(id)
    expect refusal(crew.owner, closing) == "Too few have voted. 2 more ballots are needed."
    for side in [Side.incumbent, :challenger] { crew.ann.send(Server.voting.cast(id, side)) }
    office = challenge_tab(crew.owner, id)
    expect office.is_visible("1 of 3 voted, 2 needed") and office.is_disabled("Close the vote")
    expect office.has_text(css(".shortfall"), "1 more ballot is needed before it can be closed.")
    expect refusal(crew.owner, closing) == one_more

    crew.bo.send(Server.voting.cast(id, :challenger))
    wait(5s)
    expect office.count(css(".shortfall")) == 0
    office.click("Close the vote")
    expect office.is_visible("Still to vote: mei. Not on the roll: Owner, cy. The result is final.")
    office.click("Close and count")
    expect office.texts(css(".bar strong, .bar span")) == ["Otah", "2 votes", "Laksa", "0 votes"]
    expect menu_lines() == ["1 Otah", "2 Satay"]
    expect refusal(crew.owner, adding(id, "cy")) == "The owner has already closed this vote."

    tab = challenge_tab(joined("di"), id)
    expect tab.texts(css(".voter")) == ["mei", "ann", "bo"]
    expect tab.texts(css(".voted .voter")) == ["ann", "bo"]
    visitor = open_tab("/dishes/{dish_id("Otah")}", browser: "visitor")
    expect visitor.texts(css(".score")) == ["2–0"]
    words = visitor.screen().words().list()
    expect not ["Owner", "mei", "ann", "bo", "cy"].any(name => words.has(name))
  })
}

test "the number that's needed stays the same, whoever is disabled, invited or added"
    with scenarios, test_tabs {
  play(() => {
    ((crew, id), since) = (otah_proposed(), checkpoint())
    crew.mei.send(opening(id, ["owner", "mei", "ann", "bo", "cy"]))
    crew.ann.send(Server.voting.cast(id, :challenger))
    crew.bo.send(Server.voting.cast(id, :incumbent))
    for name in ["mei", "bo", "cy"] { crew.owner.send(crew.disabling(name)) }

    office = challenge_tab(crew.owner, id)
    expect office.is_visible("2 of 5 voted, 3 needed")
    expect refusal(crew.owner, Server.voting.close(id)) == one_more

    crew.owner.send(Server.people.invite("di", "di@example.com", :helper))
    expect refusal(crew.owner, adding(id, "di")) == only_crew
    anonymous().send(Server.reset.set_password(mailed_code("di", since), "a-password"))
    (di, for_laksa) = (signed_in("di"), Server.voting.cast(id, :incumbent))
    expect refusal(di, for_laksa) == not_on_roll
    crew.owner.send(adding(id, "di"))
    expect becomes_true(5s, () => office.is_visible("2 of 6 voted, 3 needed"))

    di.send(for_laksa)
    crew.owner.send(Server.voting.close(id))
    visitor = open_tab("/dishes/{dish_id("Laksa")}", browser: "visitor")
    expect visitor.texts(css(".score, .results strong")) == ["2–1", "Laksa held off Otah"]
    expect visitor.texts(css(".stats dd"))[0] == "1"
    expect visitor.is_visible("Safe until 31 Mar 2027, 5:01pm")
  })
}

test "an owner who is the whole crew needs a roll of one, and one ballot"
    with scenarios, test_tabs {
  play(() => {
    owner = open_stall()
    office = owner.open_tab("/challenges/{owner.send(proposal("Otah", "Laksa"))}")
    office.click("We've tasted both")
    office.click("Open the vote")
    expect office.is_visible("1 taster is needed, which is more than half of the crew.")
    office.click("Owner")
    office.click("Open the vote")
    expect office.is_visible("0 of 1 voted, 1 needed")
    office.click("Vote for Otah")
    office.click("Close the vote")
    expect office.is_visible("Everyone has voted. The result is final.")
    office.click("Close and count")
    expect menu_lines()[1] == "2 Otah"
  })
}

test "an owner is told who was left off a roll, even if all on it have voted"
    with scenarios, test_tabs {
  play(() => {
    (crew, id) = otah_proposed()
    crew.mei.send(opening(id, ["owner", "mei", "ann", "bo"]))
    office = challenge_tab(crew.owner, id)
    for person in [crew.owner, crew.mei, crew.ann, crew.bo] {
      person.send(Server.voting.cast(id, :challenger))
    }

    wait(5s)
    office.click("Close the vote")
    expect office.is_visible(
      "Everyone on the roll has voted. Not on the roll: cy. The result is final."
    )
  })
}

test "cancelling a close changes nothing, and the next question has the ballots cast since"
    with scenarios, test_tabs {
  play(() => {
    (crew, id) = otah_in_vote()
    for person in [crew.mei, crew.ann] { person.send(Server.voting.cast(id, :challenger)) }
    office = challenge_tab(crew.owner, id)
    office.click("Close the vote")
    office.click("Cancel")
    expect menu_lines() == ["1 Laksa", "2 Satay"]

    for person in [crew.bo, crew.ann] { person.send(Server.voting.cast(id, :incumbent)) }
    wait(5s)
    office.click("Close the vote")
    expect office.is_visible(
      "Everyone on the roll has voted. Not on the roll: Owner, cy. The result is final."
    )
    office.click("Close and count")
    expect office.is_visible("Laksa held off Otah")
    expect office.texts(css(".bar strong, .bar span")) == ["Otah", "1 vote", "Laksa", "2 votes"]
    office.visit("/challenges")
    expect office.texts(css(".score")) == ["2–1"] and menu_lines() == ["1 Laksa", "2 Satay"]
  })
}

// ## No result

const no_result = "No result: too few voted"
const already_ended = "The owner has already ended this vote, with no result."

fn moment(text: Str) -> Moment { time.parse(text) else panic("that isn't a time") }

fn wait_until(text: Str) {
  wait(Duration.from_ms(moment(text).ms() - checkpoint().at), jumps: 2)
}

// Mei, Ann and Bo are on the roll. The vote opens in the last second before 3pm on 1 March, and
// only Ann votes.
fn short_vote() -> (Crew, Text) {
  (crew, id) = otah_proposed()
  move_clock(-3h)  // A scene starts just after 5pm.
  call = opening(id, ["mei", "ann", "bo"])
  wait_until("2027-03-01T14:59:59+08:00")
  crew.mei.send(call)
  crew.ann.send(Server.voting.cast(id, :challenger))
  (crew, id)
}

test "a vote that's still short after a week can be ended with no result, which frees both dishes"
    with scenarios, test_tabs {
  play(() => {
    (crew, id) = short_vote()
    (ending, closing) = (Server.voting.end_vote(id), Server.voting.close(id))
    crew.ann.send(Server.notes.add(id, "Shiok!"))
    for person in [crew.ann, crew.cy] {
      tab = challenge_tab(person, id)
      expect tab.has_text(css(".shortfall"), "end it with no result from 8 Mar 2027, 3:00pm.")
      tab.close()
    }

    kill()
    start([])
    wait_until("2027-03-08T14:59:00+08:00")
    (office, tab) = (challenge_tab(crew.owner, id), challenge_tab(crew.mei, id))
    expect refusal(crew.owner, ending) == "This vote can't be ended until 8 Mar 2027, 3:00pm."
    expect not office.is_visible("End with no result")

    wait_until("2027-03-08T15:00:00+08:00")
    expect refusal(crew.mei, ending) == "Only the owner can end a vote."
    wait(5s)
    expect not tab.is_visible("End with no result")
    office.click("End with no result")
    expect office.has_text(css("dialog"), "Still to vote: mei, bo. Not on the roll: Owner, cy.")
    office.click("End the vote")
    expect becomes_true(
      5s,
      () => tab.is_visible(no_result) and tab.is_visible("Ended on 8 Mar 2027"),
    )
    expect tab.texts(css(".voter")) == ["mei", "ann", "bo"] and tab.is_visible("Shiok!")
    expect tab.count(css(".bar, .score, .ballot, .waiting")) == 0
    for call in [Server.voting.cast(id, :incumbent), closing, ending, adding(id, "cy")] {
      expect refusal(crew.owner, call) == already_ended
    }

    expect refusal(crew.bo, Server.voting.cast(id, :incumbent)) == already_ended
    otah = expect_nothing_was_decided(crew, id)
    again = crew.bo.send(Server.proposals.comeback(dish_id("Laksa"), otah, "", day("2027-03-08")))
    expect refusal(crew.mei, opening(again, [])) == three_needed
    crew.mei.send(opening(again, ["ann", "bo", "cy"]))
    tab.visit("/challenges/{again}")
    expect tab.is_visible("0 of 3 voted, 2 needed")
    expect crew.ann.send(Server.voting.my_vote(again)) is none
  })
}

// Returns Otah's id.
fn expect_nothing_was_decided(crew: Crew, id: Str) -> Text {
  visitor = open_tab("/", browser: "visitor")
  expect menu_lines() == ["1 Laksa", "2 Satay"]
  expect visitor.texts(css(".defenses"))[0] == "No defenses yet"
  expect visitor.texts(css(".standing"))[0] == "Can be challenged now"

  otah = crew.ann.send(Server.challenges.one(id)).challenger.id
  visitor.visit("/dishes")
  expect visitor.texts(css(".row-link")) == ["Laksa", "Satay", "Otah"]
  tab = challenge_tab(crew.cy, id)
  for (reader, address) in [
    (visitor, Text("/dishes/{otah}")),
    (visitor, "/dishes/{dish_id("Laksa")}"),
    (tab, "/challenges"),
  ] {
    reader.visit(address)
    expect reader.texts(css(".results strong, .results p, .results small"))
      == [no_result, "Otah vs Laksa", "8 Mar 2027"]
    expect reader.count(css(".score")) == 0
  }

  expect anonymous().send(Server.records.recent_results()).map(it => it.score) == [none]
  otah
}

test "a short vote goes on past its week, and once it has enough it can only be closed"
    with scenarios, test_tabs {
  play(() => {
    (crew, id) = short_vote()
    wait_until("2027-03-09T11:29:50+08:00")
    office = challenge_tab(crew.owner, id)
    expect office.is_visible("End with no result")
    crew.bo.send(Server.voting.cast(id, :incumbent))
    expect refusal(crew.owner, Server.voting.end_vote(id))
      == "Enough have voted, so this vote can only be closed."
    wait(5s)
    expect not office.is_visible("End with no result") and office.count(css(".shortfall")) == 0
    office.click("Close the vote")
    office.click("Close and count")

    visitor = open_tab("/dishes/{dish_id("Laksa")}", browser: "visitor")
    expect visitor.texts(css(".score, .results strong")) == ["1–1", "Laksa held off Otah on a tie"]
    expect visitor.texts(css(".stats dd"))[0] == "1"
    expect visitor.is_visible("Safe until 8 Apr 2027, 11:30am")
  })
}

test "of the last ballot that's needed and an ending at the same moment, exactly one succeeds"
    with scenarios {
  set_time_limit(2m)
  play(() => {
    (crew, id) = short_vote()
    wait_until("2027-03-09T12:00:00+08:00")
    racing = [
      crew.bo.new_call(Server.voting.cast(id, :incumbent)),
      crew.owner.new_call(Server.voting.end_vote(id)),
    ]
    simulate(only: [], () => {
      replies = tasks.map_index(2, i => racing[i].send())
      was_cast = replies[0].status() == 200
      expect if was_cast {
        replies[1].contains("can only be closed")
      } else {
        replies[1].status() == 200 and replies[0].contains("already ended")
      }

      expect refusal(crew.owner, Server.voting.close(id))
        == if was_cast { "" } else { already_ended }
    })
  })
}
