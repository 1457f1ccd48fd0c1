// Presses on the ballot that arrive late, are lost, or come before an earlier one is answered.
import test_server { every_time, NetworkMode }
import test_tabs { BrowserTab, css }
import server/scenarios { becomes_true, stored_rows, wait }
import ./challenge { Side }
import ./helpers {
  challenge_tab, Crew, decide, joined, menu_lines, open_stall, otah_in_vote, tasted,
}
import ./main { play }
import ./voting

// Mei has voted for Otah and Bo for Laksa, so Ann's ballot decides it.
fn split_vote() -> (Crew, Text) {
  (crew, id) = otah_in_vote()
  crew.mei.send(Server.voting.cast(id, :challenger))
  crew.bo.send(Server.voting.cast(id, :incumbent))
  (crew, id)
}

fn marked(tab: BrowserTab) -> List<Text> { tab.texts(css(".ballot [aria-pressed=true]")) }

type BadLine = slow | first_reply_lost | offline

test "on a bad line, the last of several quick presses decides the vote" with scenarios, test_tabs {
  line = each(BadLine.all)
  presses: List<Text> = each(["Otah", "Laksa", "Otah"], ["Laksa", "Otah", "Otah", "Laksa"])
  play(() => {
    (crew, id) = split_vote()
    tab = challenge_tab(crew.ann, id)
    if line is :first_reply_lost { tab.set_network(:lost_reply(1)) }
    if line is :offline { tab.set_network(:offline) }
    for dish in presses {
      if line is :slow { tab.set_network(:late_request(5s), optional: true) }
      tab.click("Vote for {dish}")
    }

    if line is :offline {
      wait(10s)
      expect marked(tab) == []
      tab.set_network(:ok)
    }

    wait(1m)
    last = presses[presses.size - 1]
    expect marked(tab) == [last] and stored_rows("ballots").size == 3
    crew.owner.send(Server.voting.close(id))
    expect menu_lines() == ["1 {last}", "2 Satay"]
    expect becomes_true(5s, () => tab.texts(css(".winner span")) == ["2 votes"])
    expect tab.texts(css(".bar:not(.winner) span")) == ["1 vote"]
  })
}

test "someone whose first ballot arrives after the close is told so" with scenarios, test_tabs {
  play(() => {
    (owner, ann, bo) = (open_stall(), joined("ann"), joined("bo"))
    id = tasted(owner, "Otah", "Laksa")
    tab = challenge_tab(ann, id)
    tab.set_network(:late_request(2s))
    tab.click("Vote for Otah")
    decide([owner, bo], id, [:incumbent, :incumbent])
    expect becomes_true(10s, () => tab.is_visible("The owner has already closed this vote."))
  })
}

test "a change of mind that arrives after the close is never marked, and its voter is told"
    with scenarios, test_tabs {
  play(() => {
    (crew, id) = split_vote()
    tab = challenge_tab(crew.ann, id)
    tab.click("Vote for Laksa")
    tab.set_network(:late_request(5s))
    tab.click("Vote for Otah")
    crew.owner.send(Server.voting.close(id))
    for _ in 0..100 {
      expect not marked(tab).has("Otah")
      wait(100ms)
    }

    expect tab.is_visible("The owner has already closed this vote.")
    expect tab.texts(css(".bar strong, .bar span")) == ["Otah", "1 vote", "Laksa", "2 votes"]
    expect menu_lines() == ["1 Laksa", "2 Satay"]
  })
}

test "on a phone, quick taps aren't taken for a double tap" with scenarios, test_tabs {
  is_slow = each(false, true)
  play(() => {
    (crew, id) = split_vote()
    tab = challenge_tab(crew.ann, id)
    tab.resize(390, 800)
    for dish in ["Otah", "Laksa", "Laksa", "Otah"] {
      if is_slow { tab.set_network(:late_request(5s), optional: true) }
      tab.tap("Vote for {dish}")
    }

    // What's on its way is dimmed, and isn't marked.
    expect (tab.texts(css("[aria-busy=true]")), marked(tab))
      == if is_slow { (["Otah"], []) } else { ([], ["Otah"]) }
    wait(1m)
    expect marked(tab) == ["Otah"] and tab.count(css("[aria-busy=true]")) == 0
  })
}

test "she's told of a press that an outage lost, until a later one is saved"
    with scenarios, test_tabs {
  (mode, warning) = each(
    (NetworkMode.offline, "The server can't be reached. Please try again."),
    (NetworkMode.lost_reply(every_time), "This may or may not have been saved. Please check."),
  )
  play(() => {
    (crew, id) = split_vote()
    tab = challenge_tab(crew.ann, id)
    tab.set_network(mode)
    tab.click("Vote for Otah")
    wait(1m)
    tab.set_network(:ok)
    wait(1m)
    expect tab.has_text(css("[role=alert]"), warning)

    // The page mustn't take the second of these for another try of the one that was lost.
    for dish in ["Laksa", "Otah"] {
      tab.click("Vote for {dish}")
      expect marked(tab) == [dish] and tab.count(css("[role=alert]")) == 0
    }
  })
}

// ## Any presses on any line

table Pause | length: Duration {
  no_pause  | 0s
  blink     | 100ms
  seconds   | 3s
  long      | 45s
}

table Line          | mode: NetworkMode         | is_outage: Bool {
  late_request      | :late_request(5s)         | false
  late_reply        | :late_reply(5s)           | false
  repeated          | :repeat(5s)               | false
  lost_request      | :lost_request(1)          | false
  lost_reply        | :lost_reply(1)            | false
  fine              | :ok                       | false
  offline           | :offline                  | true
  all_requests_lost | :lost_request(every_time) | true
  all_replies_lost  | :lost_reply(every_time)   | true
}

table Dish | label: Str | side: Side {
  otah     | "Otah"     | :challenger
  laksa    | "Laksa"    | :incumbent
}

data Press { line: Line, dish: Dish, is_by_key: Bool, then: Pause }

type Presses = List<Press> where 1 <= it.size <= 8

test "however she presses, her ballot is for the dish that she pressed last, or she's told" (
  presses: Presses,
) with scenarios, test_tabs {
  set_time_limit(2m)
  play(() => {
    (crew, id) = split_vote()
    tab = challenge_tab(crew.ann, id)
    for press in presses { make_press(tab, press) }
    tab.set_network(:ok)
    wait(1m)

    saved = crew.ann.send(Server.voting.my_vote(id))
    expect marked(tab) == Dish.all.filter(it => it.side == saved).map(it => Text(it.label))
    if saved != presses.last()?.dish.side {
      // The page keeps trying for 30 seconds, so nothing less excuses it.
      expect presses.filter(it => it.line.is_outage).sum(it => it.then.length.ms()) >= 30_000
      alerts = tab.texts(css("[role=alert]"))
      expect alerts.any(it => it.contains("Please try again") or it.contains("Please check"))
    }
  })
}

fn make_press(tab: BrowserTab, press: Press) {
  tab.set_network(press.line.mode, optional: true)
  choice: Text = "Vote for {press.dish.label}"
  if press.is_by_key { tab.press_in(choice, "enter") } else { tab.click(choice) }
  wait(press.then.length)
}
