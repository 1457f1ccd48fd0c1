// Pressing the ballot again before an earlier press has been answered.
import test_tabs { BrowserTab, css }
import server/scenarios { becomes_true, stored_rows, wait }
import ./main { play }
import ./rolls { crew_of_five, Five, opening }
import ./setup { menu_lines }
import ./voting

// Mei has voted for Otah and Bo for Laksa, so Ann's ballot decides it.
fn split_vote() -> Five {
  five = crew_of_five()
  five.mei.send(opening(five.id, ["mei", "ann", "bo"]))
  five.mei.send(Server.voting.cast(five.id, :challenger))
  five.bo.send(Server.voting.cast(five.id, :incumbent))
  five
}

fn marked(tab: BrowserTab) -> List<Text> { tab.texts(css(".ballot [aria-pressed=true]")) }

type BadLine = slow | first_reply_lost | offline

test "on a bad line, the last of several quick presses decides the vote" with scenarios, test_tabs {
  line = each(BadLine.all)
  presses: List<Text> = each(["Otah", "Laksa", "Otah"], ["Laksa", "Otah", "Otah", "Laksa"])
  play(() => {
    five = split_vote()
    tab = five.tab(five.ann)
    if line is :first_reply_lost { tab.set_network(:lost_reply(1)) }
    if line is :offline { tab.set_network(:offline) }
    for dish in presses {
      if line is :slow { tab.set_network(:late_request(5s), optional: true) }
      tab.click("Vote for {dish}")
    }

    if line is :offline {
      wait(10s)
      expect marked(tab) == []
      tab.set_network(:ok)
    }

    wait(1m)
    last = presses[presses.size - 1]
    expect marked(tab) == [last] and stored_rows("ballots").size == 3
    five.owner.send(Server.voting.close(five.id))
    expect menu_lines() == ["1 {last}", "2 Satay"]
    expect becomes_true(5s, () => tab.texts(css(".winner span")) == ["2 votes"])
    expect tab.texts(css(".bar:not(.winner) span")) == ["1 vote"]
  })
}

test "a change of mind that arrives after the close is never marked, and its voter is told"
    with scenarios, test_tabs {
  play(() => {
    five = split_vote()
    tab = five.tab(five.ann)
    tab.click("Vote for Laksa")
    tab.set_network(:late_request(5s))
    tab.click("Vote for Otah")
    five.owner.send(Server.voting.close(five.id))
    for _ in 0..100 {
      expect not marked(tab).has("Otah")
      wait(100ms)
    }

    expect tab.is_visible("The owner has already closed this vote.")
    expect tab.texts(css(".bar strong, .bar span")) == ["Otah", "1 vote", "Laksa", "2 votes"]
    expect menu_lines() == ["1 Laksa", "2 Satay"]
  })
}
