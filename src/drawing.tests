// What the server sends for a screen's address, before any script has run. These tests need
// `stet test --browser`, which test/drawing.sh runs.
import calls { Edit }
import test_tabs { browser_only }
import server/scenarios { TestClient, anonymous, server_log, wait }
import ./account
import ./challenges
import ./helpers { Crew, opening, otah_proposed, plain_listing, signed_in }
import ./main { before_rolls, play, play_eight_days_on }
import ./notes
import ./records
import ./seasons { play_season, Turn }
import ./setup
import ./voting

// Unlike "ann" and "bo", these can't be found in a page by chance.
const tasters: List<Text> = ["Mei Lim", "Ann Tan", "Bo Chua"]

fn expect_vote_drawn(crew: Crew, id: Str) {
  address: Text = "/challenges/{id}"
  for person in [crew.owner, crew.ann, crew.cy] {
    page = person.get(address).body
    expect page.contains(">Otah vs Laksa</h1>")
    expect tasters.all(name => page.contains(">{name}</span>"))
  }

  for_visitor = anonymous().get(address).body
  expect not tasters.any(name => for_visitor.contains(name))
  expect not server_log().any(line => line.lower_ascii().contains("panic"))
}

type Finish = closed_with_two | closed_with_all | no_result

test "a vote arrives drawn with its roll, whoever has voted and however it finishes"
    with scenarios, test_tabs {
  browser_only()
  finish = each(Finish.all)
  play(() => {
    (crew, id) = otah_proposed()
    roll = [copy crew.mei, copy crew.ann, copy crew.bo]
    for i, name in ["mei", "ann", "bo"] {
      _ = roll[i].send(Server.account.rename(Edit.of(name, tasters[i])))
    }

    crew.mei.send(opening(id, ["mei", "ann", "bo"]))
    expect_vote_drawn(crew, id)
    ballots = match finish {
      :no_result => 1
      :closed_with_two => 2
      :closed_with_all => 3
    }

    for voter in roll[..ballots] {
      voter.send(Server.voting.cast(id, :challenger))
      expect_vote_drawn(crew, id)
    }

    if finish is :no_result {
      wait(168h, jumps: 2)
      crew.owner.send(Server.voting.end_vote(id))
    } else {
      crew.owner.send(Server.voting.close(id))
    }

    expect_vote_drawn(crew, id)
  })
}

// Escaping makes "<" about the largest character that a page can hold.
test "a challenge arrives drawn when the whole crew have written all the notes that they may"
    with scenarios, test_tabs {
  browser_only()
  set_time_limit(2m)
  play(() => {
    (crew, id) = otah_proposed()
    for person in [crew.owner, crew.mei, crew.ann, crew.bo, crew.cy] {
      for _ in 0..50 { person.send(Server.notes.add(id, "<".repeat(500))) }
    }

    expect crew.ann.get("/challenges/{id}").body.contains(">Otah vs Laksa</h1>")
  })
}

// ## Every screen
// A panic fails a test by itself.

const fixed_addresses: List<Text> = [
  "/", "/dishes", "/challenges", "/challenges/new", "/account", "/forgot-password",
  "/reset", "/nowhere", "/dishes/missing", "/challenges/missing",
]

// Each screen has a heading, and so does the form or the message that's drawn in its place.
fn expect_all_drawn(crew: [TestClient]) {
  owner = signed_in("owner")
  ids = owner.send(Server.challenges.all_open()).map(it => copy it.id)
    + owner.send(Server.records.recent_results()).map(it => copy it.challenge_id)
  addresses = fixed_addresses
    + ids.map(id => "/challenges/{id}")
    + owner.send(Server.records.all_dishes()).map(card => "/dishes/{card.id}")
  for person in crew + [anonymous()] {
    expect addresses.filter(address => not person.get(address).body.contains("</h1>")) == []

    // One of these is for the family, which the server leaves to the browser, and one only leads
    // on.
    for address in ["/people", "/sign-in"] { expect person.get(address).status() < 500 }
  }
}

test "every screen arrives drawn for everyone, all through a season" (turns: [Turn; 10])
    with scenarios, test_tabs {
  browser_only()
  set_time_limit(5m)
  play_season(turns, season => expect_all_drawn(season.crew))
}

test "every screen arrives drawn before the menu opens" with scenarios, test_tabs {
  browser_only()
  play(() => {
    owner = signed_in("owner")
    expect_all_drawn([copy owner])
    owner.send(Server.setup.add("Laksa", plain_listing))
    expect_all_drawn([owner])
  })
}

test "every screen arrives drawn with notes, and with a vote and a result that have no roll"
    with scenarios, test_tabs {
  browser_only()
  play_eight_days_on(before_rolls, () => {
    crew = [signed_in("owner"), signed_in("ann")]
    for card in crew[1].send(Server.challenges.all_open()) {
      crew[1].send(Server.notes.add(card.id, "Shiok!"))
    }

    expect_all_drawn(crew)
  })
}
