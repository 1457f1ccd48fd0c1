// What the server sends for a screen's address, before any script has run. These tests need
// `stet test --browser`, which test/drawing.sh runs.
import calls { Edit }
import test_tabs { browser_only }
import server/scenarios { anonymous, server_log, wait }
import ./main { play }
import ./rolls { crew_of_five, Five, opening }
import ./voting
import ./account

// Unlike "ann" and "bo", these can't be found in a page by chance.
const tasters: List<Text> = ["Mei Lim", "Ann Tan", "Bo Chua"]

fn Five.expect_vote_drawn(self) {
  address: Text = "/challenges/{@id}"
  for person in [@owner, @ann, @cy] {
    page = person.get(address).body
    expect page.contains(">Otah vs Laksa</h1>")
    expect tasters.all(name => page.contains(">{name}</span>"))
  }

  for_visitor = anonymous().get(address).body
  expect not tasters.any(name => for_visitor.contains(name))
  expect not server_log().any(line => line.lower_ascii().contains("panic"))
}

type Finish = closed_with_two | closed_with_all | no_result

test "a vote arrives drawn with its roll, whoever has voted and however it finishes"
    with scenarios, test_tabs {
  browser_only()
  finish = each(Finish.all)
  play(() => {
    five = crew_of_five()
    roll = [copy five.mei, copy five.ann, copy five.bo]
    for i, name in ["mei", "ann", "bo"] {
      _ = roll[i].send(Server.account.rename(Edit.of(name, tasters[i])))
    }

    five.mei.send(opening(five.id, ["mei", "ann", "bo"]))
    five.expect_vote_drawn()
    ballots = match finish {
      :no_result => 1
      :closed_with_two => 2
      :closed_with_all => 3
    }

    for voter in roll[..ballots] {
      voter.send(Server.voting.cast(five.id, :challenger))
      five.expect_vote_drawn()
    }

    if finish is :no_result {
      wait(168h, jumps: 2)
      five.owner.send(Server.voting.end_vote(five.id))
    } else {
      five.owner.send(Server.voting.close(five.id))
    }

    five.expect_vote_drawn()
  })
}
