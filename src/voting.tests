import tasks
import test_tabs { css, open_tab }
import server/scenarios { anonymous, becomes_true, kill, start, wait }
import ./challenges
import ./helpers {
  adding, challenge_tab, day, decide, dish_id, invited, joined, menu_lines, open_stall,
  opening_for_all, otah_in_vote, proposal, refusal, signed_in, tasted,
}
import ./main { play }
import ./menu
import ./people
import ./proposals
import ./roles { Role }

test "a challenger with more votes takes the incumbent's number, and gets no rest" with scenarios {
  play(() => {
    crew = [open_stall(), joined("ann"), joined("bo")]
    late_proposal = proposal("Rojak", "Laksa")
    decide(crew, tasted(crew[0], "Otah", "Laksa"), [:incumbent, :challenger, :challenger])
    expect menu_lines() == ["1 Chicken Rice", "2 Otah", "3 Satay"]
    expect refusal(crew[1], late_proposal) == "Laksa isn't on the menu now."
    expect refusal(crew[1], proposal("Rojak", "Otah")) == ""
  })
}

test "a tie or a win keeps the incumbent safe for thirty days, through a restart" with scenarios {
  anns_side = each(Side.challenger, Side.incumbent)
  play(() => {
    crew = [open_stall(), joined("ann")]
    decide(crew, tasted(crew[0], "Otah", "Laksa"), [:incumbent, anns_side])
    kill()
    start([])
    expect menu_lines() == ["1 Chicken Rice", "2 Laksa", "3 Satay"]
    wait(720h - 1m)
    expect refusal(signed_in("owner"), proposal("Rojak", "Laksa"))
      == "Laksa survived a vote, and is safe until 31 Mar 2027, 5:01pm."
    wait(1m)
    expect refusal(signed_in("ann"), proposal("Rojak", "Laksa")) == ""
  })
}

test "someone who votes again changes their vote, and doesn't add one" with scenarios {
  play(() => {
    owner = open_stall()
    id = tasted(owner, "Otah", "Laksa")
    for _ in 0..3 { owner.send(Server.voting.cast(id, :incumbent)) }
    decide([owner], id, [:challenger])
    expect menu_lines()[1] == "2 Otah"
  })
}

test "each step of a vote is refused to the wrong person, and at the wrong time" with scenarios {
  play(() => {
    (owner, ann, (mei, _)) = (open_stall(), joined("ann"), invited("mei", :family))
    id = ann.send(proposal("Otah", "Laksa"))
    (opening, vote) = (opening_for_all(owner, id), Server.voting.cast(id, :challenger))
    (closing, withdrawal) = (Server.voting.close(id), Server.proposals.withdraw(id))
    expect refusal(ann, vote) == "Voting opens after the tasting."
    expect refusal(owner, closing) == "Voting opens after the tasting."
    expect refusal(ann, opening) == "Only the family can open a vote."

    mei.send(opening)
    expect refusal(owner, withdrawal) == "The tasting has been held, and the vote is under way."
    expect refusal(owner, closing) == "Too few have voted. 2 more ballots are needed."
    expect anonymous().send(vote) fails e and e.kind is :signed_out
    for person in [ann, mei] { person.send(vote) }
    for person in [ann, mei] {
      expect refusal(person, closing) == "Only the owner can close a vote."
    }

    owner.send(closing)
    for call in [opening, vote, closing, withdrawal] {
      expect refusal(owner, call) == "The owner has already closed this vote."
    }
  })
}

test "a dish that lost can come back, in one challenge at a time" with scenarios {
  play(() => {
    owner = open_stall()
    laksa = dish_id("Laksa")
    decide([copy owner], tasted(owner, "Otah", "Laksa"), [:challenger])
    expect refusal(owner, proposal("laksa", "Satay"))
      == "Laksa has been tried before. Propose it as a comeback."

    against_otah = Server.proposals.comeback(dish_id("Otah"), laksa, "", day("2027-03-01"))
    owner.send(Server.proposals.withdraw(owner.send(against_otah)))
    id = owner.send(Server.proposals.comeback(dish_id("Satay"), laksa, "", day("2027-03-01")))
    expect refusal(owner, against_otah) == "Laksa is already challenging Satay."
    owner.send(opening_for_all(owner, id))
    decide([owner], id, [:challenger])
    expect menu_lines() == ["1 Chicken Rice", "2 Otah", "3 Laksa"]
  })
}

test "a ballot that races the close is either counted or refused" with scenarios {
  set_time_limit(2m)
  play(() => {
    (owner, ann, bo, cy) = (open_stall(), joined("ann"), joined("bo"), joined("cy"))
    id = tasted(owner, "Otah", "Laksa")
    for person in [owner, bo] { person.send(Server.voting.cast(id, :challenger)) }
    cy.send(Server.voting.cast(id, :incumbent))
    racing = [
      ann.new_call(Server.voting.cast(id, :incumbent)),
      owner.new_call(Server.voting.close(id)),
    ]
    simulate(only: [], () => {
      replies = tasks.map_index(2, i => racing[i].send())
      was_counted = replies[0].status() == 200
      expect was_counted or replies[0].contains("already closed")
      expect menu_lines()[1] == (if was_counted { "2 Laksa" } else { "2 Otah" })
    })
  })
}

test "a withdrawal that races the tasting either comes first or is refused" with scenarios {
  set_time_limit(2m)
  play(() => {
    (owner, ann) = (open_stall(), joined("ann"))
    id = ann.send(proposal("Otah", "Laksa"))
    racing = [
      ann.new_call(Server.proposals.withdraw(id)),
      owner.new_call(opening_for_all(owner, id)),
    ]
    simulate(only: [], () => {
      replies = tasks.map_index(2, i => racing[i].send())
      was_withdrawn = replies[0].status() == 200
      expect (replies[0].status(), replies[1].status())
        == if was_withdrawn { (200, 404) } else { (400, 200) }
      expect owner.send(Server.challenges.all_open()).size == if was_withdrawn { 0 } else { 1 }
    })
  })
}

test "two owners who close together give one result, and a proposal can't slip in before the rest"
    with scenarios {
  set_time_limit(2m)
  play(() => {
    (owner, (mei, _), ann) = (open_stall(), invited("mei", :owner), joined("ann"))
    id = tasted(owner, "Otah", "Laksa")
    for person in [ann, mei] { person.send(Server.voting.cast(id, :incumbent)) }
    racing = [
      owner.new_call(Server.voting.close(id)),
      mei.new_call(Server.voting.close(id)),
      ann.new_call(proposal("Rojak", "Laksa")),
    ]
    simulate(only: [], () => {
      replies = tasks.map_index(3, i => racing[i].send())
      expect replies[..2].count(reply => reply.status() == 200) == 1
      expect replies[..2].count(reply => reply.contains("already closed")) == 1
      expect replies[2].contains("already being challenged") or replies[2].contains("is safe until")
      expect anonymous().send(Server.menu.items())[1].defenses == 1
    })
  })
}

test "a close is saved whole and once, even if the server crashes or its disk fails"
    with scenarios {
  set_time_limit(2m)
  play(() => {
    owner = open_stall()
    id = tasted(owner, "Otah", "Laksa")
    owner.send(Server.voting.cast(id, :challenger))
    same_call = owner.with_header("idempotency-key", "close")
    _ = simulate(() => same_call.post_call(Server.voting.close(id)))
    same_call.send(Server.voting.close(id))
    expect menu_lines() == ["1 Chicken Rice", "2 Otah", "3 Satay"]
  })
}

test "someone who leaves stays on the roll, and their ballot counts" with scenarios {
  play(() => {
    (owner, (ann, ann_id), (bo, bo_id)) = (open_stall(), invited("ann"), invited("bo"))
    owner.send(Server.people.invite("cy", "cy@example.com", :helper))
    id = tasted(owner, "Otah", "Laksa")
    ann.send(Server.voting.cast(id, :challenger))
    for leaver in [ann_id, bo_id] { owner.send(Server.people.set_disabled(leaver, true)) }
    expect bo.send(Server.voting.cast(id, :incumbent)) fails e and e.kind is :signed_out
    listed = owner.send(Server.voting.voters(id))
    expect listed.map(voter => "{voter.name} {voter.has_voted}")
      == ["Owner false", "ann true", "bo false"]
    decide([owner], id, [:challenger])
    expect menu_lines()[1] == "2 Otah"
  })
}

// ## Through the page

test "the crew taste and vote, and everyone sees the result as the owner closes"
    with scenarios, test_tabs {
  play(() => {
    (owner, ann, bo, _) = (open_stall(), joined("ann"), joined("bo"), joined("cy"))
    id = ann.send(proposal("Otah", "Laksa"))
    (office, tab) = (challenge_tab(owner, id), challenge_tab(ann, id))
    office.click("We've tasted both")
    for name in ["Owner", "ann", "bo", "cy"] { office.click(name) }
    office.click("Open the vote")
    expect office.is_disabled("Close the vote")
    wait(5s)
    expect tab.is_visible("Needs your vote") and tab.texts(css(".waiting")) == ["1"]
    tab.click("Vote for Laksa")
    tab.click("Vote for Otah")
    expect tab.texts(css("[aria-pressed=true]")) == ["Otah"] and tab.count(css(".waiting")) == 0
    expect not tab.is_visible("Close the vote")

    bo.send(Server.voting.cast(id, :challenger))
    office.click("Vote for Laksa")
    expect office.is_visible("3 of 4 voted, 3 needed")
      and office.texts(css(".awaited .voter")) == ["cy"]
    office.click("Close the vote")
    expect office.is_visible("Still to vote: cy. The result is final.")
    office.click("Close and count")
    expect becomes_true(5s, () => tab.is_visible("Otah replaced Laksa"))
    expect tab.texts(css(".bar strong, .bar span")) == ["Otah", "2 votes", "Laksa", "1 vote"]
    expect tab.attribute(css(".winner .fill"), "style") == "width: 66%;"
    expect tab.texts(css(".voted .voter")) == ["Owner", "ann", "bo"]
  })
}

const ballot_warning = "Your choice isn't shown, but the final score and who voted are. A "
  + "one-sided result gives it away, and anyone who is alone on a side can tell how the rest "
  + "voted. You can change it until the owner closes the vote."

test "the whole warning fits a phone, before and after voting, and is only for those with a ballot"
    with scenarios, test_tabs {
  play(() => {
    (crew, id) = otah_in_vote()
    (tab, warning) = (challenge_tab(crew.ann, id), css("p", text: ballot_warning))
    tab.resize(390, 800)
    for has_voted in [false, true] {
      if has_voted { tab.click("Vote for Otah") }
      expect tab.is_visible(warning) and not tab.overflows_horizontally(warning)
      box = tab.bounding_box(warning)
      expect box.x >= 0.0 and box.x + box.width <= 390.0
    }

    off_roll = challenge_tab(crew.cy, id)
    expect off_roll.is_visible("The tasters are voting") and off_roll.count(css(".ballot")) == 0
    expect not off_roll.is_visible(ballot_warning)
  })
}

test "voters are told beforehand that a one-sided result will give their ballots away"
    with scenarios, test_tabs {
  play(() => {
    (owner, ann, bo) = (open_stall(names: ["Laksa", "Satay"]), joined("ann"), joined("bo"))
    id = tasted(owner, "Otah", "Laksa")
    tab = challenge_tab(ann, id)
    expect tab.is_visible(ballot_warning)
    tab.click("Vote for Otah")
    decide([copy owner], id, [:challenger])

    for person in [owner, bo] {
      result = challenge_tab(person, id)
      expect result.texts(css(".bar strong, .bar span")) == ["Otah", "2 votes", "Laksa", "0 votes"]
      expect result.texts(css(".voted .voter")) == ["Owner", "ann"]
    }

    visitor = open_tab("/dishes/{dish_id("Otah")}")
    expect visitor.texts(css(".score")) == ["2–0"]
    expect not visitor.screen().contains("ann") and not visitor.screen().contains("Owner")
  })
}

test "wherever anyone can vote or change their vote, they first read what will be shown"
    with scenarios, test_tabs {
  (role, has_voted) = (each(Role.helper, :family, :owner), each(false, true))
  play(() => {
    (owner, (voter, _)) = (open_stall(), invited("ann", role))
    id = tasted(owner, "Otah", "Laksa")
    if has_voted { voter.send(Server.voting.cast(id, :incumbent)) }
    tab = voter.open_tab("/")
    for address in ["/", "/challenges", "/dishes/{dish_id("Laksa")}", "/challenges/{id}"] {
      tab.visit(address)
      (before_choices, choices) = tab.screen().cut_text("Vote for")
      expect (choices is not none) == (address == "/challenges/{id}")
      expect choices is none or before_choices.contains(ballot_warning)
    }
  })
}

test "whenever a result lets a voter work out another's ballot, the warning said that it would"
    with scenarios, test_tabs {
  (allies, opponents) = (each(0..=2), each(0..=2))
  if allies + opponents == 0 { return }  // One ballot can't close the vote.
  play(() => {
    (crew, id) = otah_in_vote()
    for name in ["owner", "cy"] { crew.owner.send(adding(id, name)) }
    tab = challenge_tab(crew.ann, id)
    warning = tab.texts(css(".card hgroup p")).join(" ")
    tab.click("Vote for Otah")
    for i, other in [crew.mei, crew.bo, crew.cy, crew.owner][..allies + opponents] {
      other.send(Server.voting.cast(id, if i < allies { :challenger } else { :incumbent }))
    }

    crew.owner.send(Server.voting.close(id))
    tab.reload()

    // She takes her own ballot from the score. If the rest are all on one side, she knows each.
    score = tab.texts(css(".bar span")).filter_map(it => it.cut(' ').0.to_int())
    expect tab.count(css(".voted")) == score[0] + score[1]
    if score[1] == 0 { expect warning.contains("one-sided result gives it away") }
    if score[0] - 1 == 0 {
      expect warning.contains("alone on a side can tell how the rest voted")
    }
  })
}
