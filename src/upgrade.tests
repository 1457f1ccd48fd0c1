// Starts this release on data from before there were rolls. main.tests says what that has in it.
import test_tabs { css }
import server/scenarios { wait }
import ./challenges
import ./helpers { adding, challenge_tab, id_of, menu_lines, opening, refusal, signed_in }
import ./main { before_rolls, play_eight_days_on }
import ./people
import ./voting

fn open_challenge_by(challenger: Str) -> Text {
  cards = signed_in("owner").send(Server.challenges.all_open())
  cards.first_where(card => card.challenger.name == challenger)?.id else panic("it isn't open")
}

test "a vote that was already open finishes under the old rules" with scenarios, test_tabs {
  play_eight_days_on(before_rolls, () => {
    (owner, id) = (signed_in("owner"), open_challenge_by("Otah"))
    expect refusal(owner, Server.voting.end_vote(id))
      == "This vote has no roll, so it can only be closed."
    expect refusal(owner, adding(id, "cy")) == "This vote has no roll, so everyone may vote in it."
    for name in ["owner", "mei", "ann", "bo", "cy"] {
      tab = challenge_tab(signed_in(name), id)
      expect tab.is_visible("Vote for Otah") and tab.is_visible("1 of 5 voted")
      expect tab.count(css(".waiting")) == if name == "ann" { 0 } else { 1 }
      expect not tab.screen().contains("roll") and not tab.screen().contains("no result")
    }

    office = challenge_tab(owner, id)
    office.click("Close the vote")
    expect office.is_visible("Still to vote: Owner, mei, bo, cy. The result is final.")
    office.click("Close and count")
    expect office.texts(css(".bar strong, .bar span")) == ["Otah", "1 vote", "Laksa", "0 votes"]
    expect menu_lines() == ["1 Otah", "2 Satay"]
  })
}

test "in a vote that was already open, a ballot is still taken from anyone" with scenarios {
  play_eight_days_on(before_rolls, () => {
    id = open_challenge_by("Otah")
    signed_in("cy").send(Server.voting.cast(id, :incumbent))
    signed_in("owner").send(Server.voting.close(id))
    expect menu_lines() == ["1 Laksa", "2 Satay"]
  })
}

test "a vote that was already open doesn't wait for someone who has left, but keeps their ballot"
    with scenarios {
  play_eight_days_on(before_rolls, () => {
    (owner, id) = (signed_in("owner"), open_challenge_by("Otah"))
    for name in ["ann", "bo"] {
      owner.send(Server.people.set_disabled(id_of(owner, name), true))
    }

    expect owner.send(Server.voting.voters(id)).map(it => "{it.name} {it.has_voted}")
      == ["Owner false", "mei false", "ann true", "cy false"]
    owner.send(Server.voting.close(id))
    expect menu_lines()[0] == "1 Otah"
  })
}

test "a saved proposal gets its roll when its vote opens" with scenarios, test_tabs {
  play_eight_days_on(before_rolls, () => {
    (mei, id) = (signed_in("mei"), open_challenge_by("Rojak"))
    expect refusal(mei, opening(id, ["mei", "ann"])).starts_with("3 tasters are needed")
    mei.send(opening(id, ["mei", "ann", "bo"]))
    expect challenge_tab(mei, id).is_visible("0 of 3 voted, 2 needed")
  })
}

test "an old result is shown as it was" with scenarios, test_tabs {
  play_eight_days_on(before_rolls, () => {
    tab = signed_in("bo").open_tab("/challenges")
    expect tab.texts(css(".score, .results small")) == ["1–0", "1 Mar 2027"]
    tab.click("Satay replaced Prata")
    expect tab.is_visible("Who voted") and tab.texts(css(".voter")) == ["Owner"]
  })
}
