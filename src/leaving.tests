// What happens to someone's challenges when they're disabled.
import calls
import tasks
import test_tabs { css, open_tab }
import server/scenarios { TestClient, anonymous, kill, start, stored_rows, wait }
import ./account
import ./challenges
import ./helpers {
  challenge_tab, choose_change, Crew, crew_of_five, day, decide, dish_id, id_of, invited,
  menu_lines, open_stall, opening, proposal, refusal, signed_in,
}
import ./main { before_leaving, play, play_eight_days_on }
import ./notes
import ./people
import ./proposals
import ./records
import ./roles { Role }
import ./voting

const three_dishes: List<Text> = ["Laksa", "Satay", "Kopi"]

fn propose(person: TestClient, name: Str, incumbent: Str) -> Text {
  person.send(proposal(name, incumbent, tasting_on: "2027-03-08"))
}

// Ann proposes two dishes and Bo one, and each writes a note for the other. Returns the id of Bo's.
fn Crew.propose_three(self) -> Text {
  otah = propose(@ann, "Otah", "Laksa")
  _ = propose(@ann, "Rojak", "Satay")
  teh = propose(@bo, "Teh", "Kopi")
  @bo.send(Server.notes.add(otah, "Too spicy."))
  @ann.send(Server.notes.add(teh, "Too sweet."))
  teh
}

const all_three: List<Text> = ["Otah vs Laksa", "Rojak vs Satay", "Teh vs Kopi"]

fn Crew.open_titles(self) -> List<Text> {
  cards = @owner.send(Server.challenges.all_open())
  cards.map(card => "{card.challenger.name} vs {card.incumbent.name}")
}

fn Crew.disabled_names(self) -> List<Text> {
  @owner.send(Server.people.list()).filter(it => it.is_disabled).map(it => copy it.name)
}

fn dish_names() -> List<Text> {
  anonymous().send(Server.records.all_dishes()).map(card => copy card.name)
}

test "someone's proposals go when they're disabled, with no trace, and never come back"
    with scenarios, test_tabs {
  play(() => {
    crew = crew_of_five(dishes: three_dishes)
    teh = crew.propose_three()
    crew.owner.send(crew.disabling("ann"))
    expect crew.disabled_names() == ["ann"] and crew.open_titles() == ["Teh vs Kopi"]
    expect crew.bo.send(Server.notes.list(teh)).map(it => "{it.author}: {it.text}")
      == ["ann: Too sweet."]
    expect stored_rows("notes").size == 1

    visitor = open_tab("/", browser: "visitor")
    expect visitor.texts(css(".defenses"))[..2] == ["No defenses yet", "No defenses yet"]
    expect visitor.texts(css(".standing"))[..2]
      == ["Can be challenged now", "Can be challenged now"]
    expect dish_names() == ["Laksa", "Satay", "Kopi", "Teh"]
    expect anonymous().send(Server.records.recent_results()).is_empty()
    expect crew.cy.send(Server.notes.list(propose(crew.cy, "Otah", "Laksa"))).is_empty()

    crew.owner.send(crew.disabling("ann", is_disabled: false))
    kill()
    start([])
    expect signed_in("ann").send(Server.challenges.all_open()).map(it => copy it.proposer)
      == ["cy", "bo"]
  })
}

test "a proposal goes whatever its proposer's role" with scenarios {
  role = each(Role.all)
  play(() => {
    (owner, (leaver, id)) = (open_stall(), invited("ann", role))
    _ = propose(leaver, "Otah", "Laksa")
    owner.send(Server.people.set_disabled(id, true))
    expect owner.send(Server.challenges.all_open()).is_empty()
  })
}

test "a leaver's comeback is withdrawn, and their past result stays" with scenarios {
  play(() => {
    crew = crew_of_five(dishes: three_dishes)
    lost = propose(crew.mei, "Otah", "Laksa")
    crew.mei.send(opening(lost, ["owner", "mei", "ann"]))
    decide([copy crew.owner, copy crew.mei, copy crew.ann], lost, [
      :incumbent, :challenger, :incumbent,
    ])
    otah = crew.mei.send(Server.challenges.one(lost)).challenger.id
    asking = [otah, dish_id("Laksa")].map(id => Server.records.of_dish(id))
    before = asking.map(call => anonymous().send(call))
    expect before.map(it => (it.results.size, it.card.defenses)) == [(1, 0), (1, 1)]
    expect before[1].card.standing is :safe_until(_)

    comeback = Server.proposals.comeback(dish_id("Satay"), otah, "", day("2027-03-08"))
    _ = crew.mei.send(comeback)
    crew.owner.send(crew.disabling("mei"))
    expect crew.open_titles() == [] and dish_names() == ["Laksa", "Satay", "Kopi", "Otah"]
    expect asking.map(call => anonymous().send(call)) == before
    expect refusal(crew.bo, comeback) == ""
  })
}

test "a leaver's challenge that has been tasted stays, with its ballots and notes" with scenarios {
  play(() => {
    crew = crew_of_five(dishes: three_dishes)
    id = propose(crew.ann, "Otah", "Laksa")
    _ = propose(crew.ann, "Rojak", "Satay")
    crew.mei.send(opening(id, ["owner", "ann", "bo"]))
    crew.ann.send(Server.voting.cast(id, :challenger))
    crew.bo.send(Server.notes.add(id, "Shiok!"))
    crew.owner.send(crew.disabling("ann"))
    expect crew.disabled_names() == ["ann"] and crew.open_titles() == ["Otah vs Laksa"]
    expect crew.bo.send(Server.notes.list(id)).size == 1
    decide([copy crew.owner], id, [:challenger])
    expect menu_lines() == ["1 Otah", "2 Satay", "3 Kopi"]
  })
}

test "a disabling that's refused withdraws nothing, and nor does a new role or an enabling"
    with scenarios {
  play(() => {
    crew = crew_of_five(dishes: three_dishes)
    _ = propose(crew.ann, "Otah", "Laksa")
    expect refusal(crew.mei, crew.disabling("ann")) == "Only the owner can do that."
    for role in [Role.family, :helper] {
      crew.owner.send(Server.people.set_role(id_of(crew.owner, "ann"), role))
    }

    crew.owner.send(crew.disabling("ann", is_disabled: false))
    _ = propose(crew.owner, "Rojak", "Satay")
    expect crew.owner.send(crew.disabling("owner")) fails e and e.kind is :forbidden
    expect crew.disabled_names() == [] and crew.open_titles() == ["Otah vs Laksa", "Rojak vs Satay"]
  })
}

test "a proposal that races its proposer's disabling is withdrawn or refused" with scenarios {
  set_time_limit(2m)
  play(() => {
    crew = crew_of_five(dishes: three_dishes)
    racing = [
      crew.ann.new_call(proposal("Otah", "Laksa", tasting_on: "2027-03-08")),
      crew.owner.new_call(crew.disabling("ann")),
    ]
    simulate(only: [], () => {
      replies = tasks.map_index(2, i => racing[i].send())
      expect replies[1].status() == 200
      expect replies[0].status() is 200 | 401 or replies[0].text_at("code") == "right_ended"
      expect crew.disabled_names() == ["ann"] and dish_names() == ["Laksa", "Satay", "Kopi"]
      expect refusal(crew.bo, proposal("Rojak", "Laksa")) == ""
    })
  })
}

test "a tasting that races its proposer's disabling either comes first and stays, or is refused"
    with scenarios {
  set_time_limit(2m)
  play(() => {
    crew = crew_of_five(dishes: three_dishes)
    racing = [
      crew.mei.new_call(opening(propose(crew.ann, "Otah", "Laksa"), ["mei", "bo", "cy"])),
      crew.owner.new_call(crew.disabling("ann")),
    ]
    simulate(only: [], () => {
      statuses = tasks.map_index(2, i => racing[i].send().status())
      was_tasted = statuses[0] == 200
      expect statuses == if was_tasted { [200, 200] } else { [404, 200] }
      expect crew.open_titles().size == if was_tasted { 1 } else { 0 }
    })
  })
}

test "a disabling and its withdrawals are saved together or not at all, through any crash"
    with scenarios {
  set_time_limit(2m)
  play(() => {
    crew = crew_of_five(dishes: three_dishes)
    _ = crew.propose_three()
    call = crew.owner.new_call(crew.disabling("ann"))
    reply = simulate(() => call.send())
    kill()
    start([])
    saved =
      (crew.disabled_names(), crew.open_titles(), dish_names().size, stored_rows("notes").size)
    is_whole = saved == (["ann"], ["Teh vs Kopi"], 4, 1)
    expect is_whole or (reply.end is not :status(200) and saved == ([], all_three, 6, 2))
  })
}

// ## Through the page

const about_both = "These challenges of theirs will be withdrawn, and their notes go too: "
  + "“Otah vs Laksa”, “Rojak vs Satay”."

test "the owner is asked about just the leaver's challenges, and cancelling changes nothing"
    with scenarios, test_tabs {
  play(() => {
    crew = crew_of_five(dishes: three_dishes)
    _ = crew.propose_three()
    office = crew.owner.open_tab("/people")
    choose_change(office, "ann", "Disable")
    expect office.texts(css("dialog h2, dialog p")) == ["Disable ann?", about_both]
    if each(true, false) { office.click("Cancel") } else { office.press("escape") }
    expect signed_in("ann").send(Server.account.name()) == "ann"
    expect crew.open_titles() == all_three and stored_rows("notes").size == 2

    choose_change(office, "ann", "Disable")
    office.click("Disable and withdraw")
    expect office.is_visible("Disabled") and crew.open_titles() == ["Teh vs Kopi"]
    choose_change(office, "ann", "Enable")
    expect crew.disabled_names() == [] and crew.open_titles() == ["Teh vs Kopi"]
  })
}

test "what's proposed while the owner reads the question goes too, and what's tasted stays"
    with scenarios, test_tabs {
  play(() => {
    crew = crew_of_five(dishes: three_dishes)
    office = crew.owner.open_tab("/people")
    crew.mei.send(opening(propose(crew.ann, "Teh", "Kopi"), ["mei", "bo", "cy"]))
    otah = propose(crew.ann, "Otah", "Laksa")
    choose_change(office, "ann", "Disable")
    expect office.texts(css("dialog p"))
      == ["Their challenge “Otah vs Laksa” will be withdrawn, and its notes go too."]

    _ = propose(crew.ann, "Rojak", "Satay")
    crew.mei.send(opening(otah, ["mei", "bo", "cy"]))
    wait(5s)
    office.click("Disable and withdraw")
    expect crew.disabled_names() == ["ann"]
    expect crew.open_titles() == ["Otah vs Laksa", "Teh vs Kopi"]
  })
}

test "with nothing to withdraw the owner is asked nothing, and a leaver's ballot stays"
    with scenarios, test_tabs {
  leaver = each("cy", "bo")
  play(() => {
    crew = crew_of_five(dishes: three_dishes)
    teh = propose(crew.bo, "Teh", "Kopi")
    crew.mei.send(opening(teh, ["mei", "bo", "cy"]))
    crew.cy.send(Server.voting.cast(teh, :challenger))
    office = crew.owner.open_tab("/people")
    choose_change(office, leaver, "Disable")
    expect office.count(css("dialog")) == 0 and crew.disabled_names() == [leaver]
    office.visit("/challenges/{teh}")
    expect office.is_visible("1 of 3 voted, 2 needed")
    expect office.has_text(css("main"), "you can add yourself")
    expect challenge_tab(crew.ann, teh).has_text(css("main"), "the owner can add you")
  })
}

// ## Data from the release before

test "someone who was already disabled keeps their proposal, until an owner withdraws it"
    with scenarios {
  is_by_hand = each(true, false)
  play_eight_days_on(before_leaving, () => {
    owner = signed_in("owner")
    expect owner.send(Server.people.list()).filter(it => it.is_disabled).map(it => copy it.name)
      == ["ann"]
    owner.send(Server.people.set_disabled(id_of(owner, "bo"), true))
    open = owner.send(Server.challenges.all_open())
    expect open.map(it => "{it.challenger.name} by {it.proposer}") == ["Otah by ann"]

    owner.send(
      if is_by_hand {
        Server.proposals.withdraw(open[0].id)
      } else {
        Server.people.set_disabled(id_of(owner, "ann"), true)
      }
    )
    expect owner.send(Server.challenges.all_open()).is_empty()
    expect dish_names() == ["Laksa", "Satay", "Kopi"]
  })
}
