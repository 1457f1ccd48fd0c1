import calls { Edit }
import tasks
import test_tabs { BrowserTab, css, open_tab }
import server/scenarios { anonymous, checkpoint, becomes_true, consistently, start, start_build }
import ./account
import ./dish { Listing }
import ./helpers {
  challenge_tab, choose_change, Crew, crew_of_five, day, dish_id, id_of, invited, mailed_code,
  opening_for_all, otah_proposed, plain_listing, proposal, refusal, signed_in, tasted,
}
import ./main { play }
import ./menu
import ./proposals
import ./reset
import ./roles { Role }
import ./voting

test "an owner invites someone as family, demotes them, and disables them"
    with scenarios, test_tabs {
  play(() => {
    (office, since) = (signed_in("owner").open_tab("/account"), checkpoint())
    office.click("Crew")
    office.type("Their name", "ann")
    office.type("Their email", "ann@example.com")
    office.type("Their role", "family")
    office.click("Invite")
    anonymous().send(Server.reset.set_password(mailed_code("ann", since), "a-password"))

    ann = signed_in("ann")
    expect ann.send(Server.people.list()).size == 2
    choose_change(office, "ann", "Make helper")
    expect ann.send(Server.people.list()) fails e and e.kind is :forbidden
    choose_change(office, "ann", "Disable")
    expect ann.send(Server.people.list()) fails e and e.kind is :signed_out
  })
}

test "family can't give a role, or change their equals or an owner" with scenarios {
  play(() => {
    ((ann, _), _) = (invited("ann", :family), invited("bo", :family))
    inviting = Server.people.invite("cy", "cy@example.com", :family)
    expect ann.send(inviting) fails e and e.kind is :forbidden
    for person in ann.send(Server.people.list()) {
      expect ann.send(Server.people.set_disabled(person.id, true)) fails e and e.kind is :forbidden
    }
  })
}

test "an owner can disable another, even the first, but not themselves" with scenarios {
  play(() => {
    ((ann, ann_id), first) = (invited("ann", :owner), signed_in("owner"))
    ann.send(Server.people.set_disabled(id_of(ann, "owner"), true))
    expect first.send(Server.people.list()) fails e and e.kind is :signed_out
    expect ann.send(Server.people.set_disabled(ann_id, true)) fails e and e.kind is :forbidden
  })
}

test "someone who hasn't accepted can be invited again under the same name" with scenarios {
  play(() => {
    owner = signed_in("owner")
    for _ in 0..2 {
      owner.send(Server.people.invite("Ann", "ann@example.com", :helper))
    }

    expect owner.send(Server.people.list()).map(it => copy it.name) == ["Owner", "Ann"]
  })
}

test "a new ADMIN_EMAIL adds an owner, whichever names have been taken" with scenarios {
  play(() => {
    signed_in("owner").send(Server.people.invite("owner 2", "ann@example.com", :helper))
    start(["ADMIN_EMAIL=heir@example.com"])
    expect signed_in("heir").send(Server.account.me())
      == account.Me { name: "Owner 3", is_family: true, is_owner: true }
  })
}

// ## Only an owner decides who is on the crew

const only_owner = "Only the owner can do that."

// Opens the vote on Otah against Laksa, in which Ann votes for Laksa. Returns its id.
fn Crew.begin_vote(self) -> Text {
  id = tasted(@owner, "Otah", "Laksa")
  @ann.send(Server.voting.cast(id, :incumbent))
  id
}

test "the family can't invite an address of their own to vote with" with scenarios, test_tabs {
  play(() => {
    crew = crew_of_five()
    (id, since) = (crew.begin_vote(), checkpoint())
    inviting = Server.people.invite("Ghost", "ghost@example.com", :helper)
    expect refusal(crew.mei, inviting) == only_owner
    expect consistently(20s, () => since.outgoing_calls("MAIL").is_empty())
    expect crew.owner.send(Server.people.list()).size == 5
    expect challenge_tab(crew.owner, id).is_visible("1 of 5 voted, 3 needed")

    crew.owner.send(inviting)
    anonymous().send(Server.reset.set_password(mailed_code("ghost", since), "a-password"))
    expect signed_in("ghost").send(Server.account.name()) == "Ghost"
  })
}

test "the family can't shut a voter out, or let in one whom the owner disabled"
    with scenarios, test_tabs {
  play(() => {
    crew = crew_of_five()
    id = crew.begin_vote()
    expect refusal(crew.mei, crew.disabling("bo")) == only_owner
    expect crew.bo.send(Server.account.name()) == "bo"
    for person in [crew.owner, crew.mei, crew.cy] {
      person.send(Server.voting.cast(id, :incumbent))
    }

    office = challenge_tab(crew.owner, id)
    office.click("Close the vote")
    expect office.is_visible("Still to vote: bo. The result is final.")

    crew.owner.send(crew.disabling("bo"))
    expect refusal(crew.mei, crew.disabling("bo", is_disabled: false)) == only_owner
    expect anonymous().send(Server.account.sign_in("bo@example.com", "a-password")) fails e
      and e.kind is :forbidden

    crew.owner.send(crew.disabling("bo", is_disabled: false))
    bo = signed_in("bo")
    bo.send(Server.voting.cast(id, :challenger))
    expect bo.send(Server.voting.my_vote(id)) == :challenger
  })
}

test "the family can't send an invitation again, or withdraw it" with scenarios {
  play(() => {
    (crew, since) = (crew_of_five(), checkpoint())
    crew.owner.send(Server.people.invite("Di", "di@example.com", :helper))
    code = mailed_code("di", since)
    expect refusal(crew.mei, Server.people.invite("Dinah", "di@example.com", :helper)) == only_owner
    expect refusal(crew.mei, Server.people.withdraw(id_of(crew.owner, "di"))) == only_owner
    expect consistently(20s, () => since.outgoing_calls("MAIL").size == 1)

    anonymous().send(Server.reset.set_password(code, "a-password"))
    expect signed_in("di").send(Server.account.name()) == "Di"
  })
}

test "the family are told that only the owner invites, even if no mail can be sent" with scenarios {
  play(() => {
    (mei, _) = invited("mei", :family)
    start(["SMTP="])
    inviting = Server.people.invite("Cy", "cy@example.com", :helper)
    expect refusal(mei, inviting) == only_owner
    expect refusal(signed_in("owner"), inviting) == "This site can't send email yet."
  })
}

test "of two owners who demote and disable each other at the same moment, only one succeeds"
    with scenarios {
  set_time_limit(2m)
  play(() => {
    (owner, (mei, mei_id)) = (signed_in("owner"), invited("mei", :owner))
    racing = [
      owner.new_call(Server.people.set_role(mei_id, :family)),
      mei.new_call(Server.people.set_disabled(id_of(owner, "owner"), true)),
    ]
    simulate(only: [], () => {
      replies = tasks.map_index(2, i => racing[i].send())
      was_demoted = replies[0].status() == 200
      expect (replies[1].status() == 200) != was_demoted
      expect mei.send(Server.people.list()).map(it => (it.role, it.is_disabled))
        == if was_demoted {
          [(Role.owner, false), (:family, false)]
        } else {
          [(Role.owner, true), (:owner, false)]
        }
    })
  })
}

test "whatever anyone else tries on whichever account, they're told who can, and nothing happens"
    with scenarios {
  role = each(Role.helper, Role.family)
  play(() => {
    (owner, (caller, _), since) = (signed_in("owner"), invited("ann", role), checkpoint())
    for other in Role.all {
      _ = invited("joined-{other.name}", other)
      owner.send(Server.people.set_disabled(invited("left-{other.name}", other).1, true))
      owner.send(Server.people.invite("new-{other.name}", "new-{other.name}@example.com", other))
      _ = mailed_code("new-{other.name}", since)
    }

    (everyone, later) = (owner.send(Server.people.list()), checkpoint())
    for (id, email) in everyone.map(it => (copy it.id, copy it.email))
        + [("none", "x@example.com")] {
      var attempts = [true, false].map(is_disabled => Server.people.set_disabled(id, is_disabled))
      attempts.push(Server.people.withdraw(id))
      for given in Role.all {
        attempts.extend([
          Server.people.invite("Cy", email, given),
          Server.people.set_role(id, given),
        ])
      }

      for attempt in attempts { expect refusal(caller, attempt) == only_owner }
    }

    expect consistently(20s, () => later.outgoing_calls("MAIL").is_empty())
    expect owner.send(Server.people.list()) == everyone
  })
}

test "a demoted owner's invitation either comes before the demotion or leaves nothing behind"
    with scenarios {
  set_time_limit(2m)
  play(() => {
    (owner, (mei, mei_id)) = (signed_in("owner"), invited("mei", :owner))
    racing = [
      owner.new_call(Server.people.set_role(mei_id, :family)),
      mei.new_call(Server.people.invite("Cy", "cy@example.com", :helper)),
    ]
    simulate(only: [], () => {
      replies = tasks.map_index(2, i => racing[i].send())
      was_invited = replies[1].status() == 200
      expect replies[0].status() == 200

      // The store refuses a call that's already under way, in words that the app can't change.
      expect was_invited
        or replies[1].text_at("message") == only_owner
        or replies[1].text_at("code") == "right_ended"
      expect owner.send(Server.people.list()).size == if was_invited { 3 } else { 2 }
    })
  })
}

test "a refusal for any other reason doesn't say that only the owner can" with scenarios {
  play(() => {
    (owner, (ann, ann_id)) = (signed_in("owner"), invited("ann"))
    no_permission = "You don't have permission to do that."
    expect refusal(ann, Server.people.list()) == no_permission
    expect refusal(owner, Server.people.set_disabled(id_of(owner, "owner"), true)) == no_permission
    from_another_site = owner.with_header("sec-fetch-site", "cross-site")
    reply = from_another_site.post_call(Server.people.set_disabled(ann_id, true))
    expect reply.status() == 403 and not reply.contains(only_owner)
  })
}

test "what someone did as an owner stands once they're family, through a deploy" with scenarios {
  play(() => {
    crew = crew_of_five()
    (mei_id, since) = (id_of(crew.owner, "mei"), checkpoint())

    // This leaves the rows that the family could save under an earlier release.
    crew.owner.send(Server.people.set_role(mei_id, :owner))
    for name in ["di", "ed"] {
      crew.mei.send(Server.people.invite(name, "{name}@example.com", :helper))
    }

    (dis_code, eds_code) = (mailed_code("di", since), mailed_code("ed", since))
    crew.mei.send(crew.disabling("bo"))
    crew.owner.send(Server.people.set_role(mei_id, :family))
    start_build(1, [])

    anonymous().send(Server.reset.set_password(dis_code, "a-password"))
    crew.owner.send(Server.people.withdraw(id_of(crew.owner, "ed")))
    expect anonymous().send(Server.reset.set_password(eds_code, "a-password")) fails e
      and e.kind is :invalid
    expect crew.owner.send(Server.people.list()).map(it => "{it.name} {it.is_disabled}")
      == ["Owner false", "mei false", "ann false", "bo true", "cy false", "di false"]
    expect signed_in("di").send(Server.account.name()) == "di"
  })
}

// ## Through the page

test "the family see the crew with no way to change it, and keep their other powers"
    with scenarios, test_tabs {
  play(() => {
    crew = crew_of_five()
    (tab, office) = (crew.mei.open_tab("/people"), crew.owner.open_tab("/people"))
    expect tab.texts(css("th")) == ["Name", "Email", "Role"]
    expect tab.texts(css("td:nth-child(2)"))
      == ["ann", "bo", "cy", "mei", "owner"].map(name => "{name}@example.com")
    expect tab.texts(css("td:nth-child(3)")) == ["helper", "helper", "helper", "family", "owner"]
    expect tab.count(css("main form, td button")) == 0 and not tab.is_visible("Invite someone")
    expect office.count(css("td button")) == 4 and office.is_visible("Invite someone")
    expect office.has_text(css("main form"), "Family also run tastings and edit dishes. Owners")

    id = crew.ann.send(proposal("Otah", "Laksa", tasting_on: "2027-03-09"))
    _ = crew.mei.send(
      Server.proposals.move_tasting(id, Edit.of(day("2027-03-09"), day("2027-03-10")))
    )
    crew.mei.send(opening_for_all(crew.owner, id))
    dearer = Edit.of(plain_listing, Listing { price: 6.50 })
    expect crew.mei.send(Server.menu.update_listing(dish_id("Satay"), dearer)).price == 6.50
  })
}

test "a newcomer is told to ask the owner for an invitation" with scenarios, test_tabs {
  play(() => {
    expect open_tab("/sign-in").has_text(css("hgroup"), "ask the owner to invite you")
  })
}

test "an owner who is demoted loses their powers on a screen that's already open"
    with scenarios, test_tabs {
  play(() => {
    crew = crew_of_five()
    (mei_id, ann_id) = (id_of(crew.owner, "mei"), id_of(crew.owner, "ann"))
    crew.owner.send(Server.people.set_role(mei_id, :owner))
    tab = crew.mei.open_tab("/people")
    invite_by_form(tab, "di")
    expect tab.is_visible("di@example.com")

    // The demotion overtakes this invitation.
    tab.set_network(:late_request(5s))
    invite_by_form(tab, "ed")
    crew.owner.send(Server.people.set_role(mei_id, :family))
    tab.set_network(:ok)
    expect becomes_true(10s, () => tab.has_text(css("body"), only_owner))
    expect becomes_true(10s, () => tab.count(css("main form, td button")) == 0)

    expect refusal(crew.mei, Server.people.invite("ed", "ed@example.com", :helper)) == only_owner
    expect refusal(crew.mei, Server.people.set_disabled(ann_id, true)) == only_owner
    expect crew.owner.send(Server.people.list())
        .filter(it => not it.is_disabled)
        .map(it => copy it.name)
      == ["Owner", "mei", "ann", "bo", "cy", "di"]
  })
}

fn invite_by_form(tab: BrowserTab, name: Str) {
  tab.type("Their name", name)
  tab.type("Their email", "{name}@example.com")
  tab.click("Invite")
}

test "withdrawing an invitation ends its link, and frees its name" with scenarios, test_tabs {
  play(() => {
    ((crew, _), since) = (otah_proposed(), checkpoint())
    crew.owner.send(Server.people.invite("Di", "di@example.com", :helper))
    code = mailed_code("di", since)
    inviting_another = Server.people.invite("Di", "di2@example.com", :helper)
    expect refusal(crew.owner, inviting_another) == "Someone else on the crew has that name."

    office = crew.owner.open_tab("/people")
    choose_change(office, "di", "Withdraw invitation")
    expect office.texts(css("td:nth-child(2)"))
      == ["ann", "bo", "cy", "mei", "owner"].map(name => "{name}@example.com")
    expect refusal(anonymous(), Server.reset.set_password(code, "a-password"))
      == "This link has been used or has expired."
    expect refusal(crew.owner, inviting_another) == ""
  })
}
