import tasks
import test_tabs { css, open_tab }
import server/scenarios { anonymous }
import ./helpers {
  challenge_tab, invited, joined, otah_in_vote, refusal, sign_in_by_form, signed_in,
}
import ./main { play }
import ./notes
import ./people
import ./voting

test "signing in takes the right password, which its owner can change" with scenarios, test_tabs {
  play(() => {
    (_, tab) = (joined("ann"), open_tab("/sign-in"))
    sign_in_by_form(tab, "ann", "a-wrong-one")
    expect tab.is_visible("Those details don't match an account.")
    sign_in_by_form(tab, "ann", "a-password")
    tab.visit("/account")
    tab.type("Current password", "a-password")
    tab.type("New password", "another-password")
    tab.click("Change password")
    expect tab.is_visible("Your password has been changed.")
  })
}

test "a stranger can't make an account" with scenarios {
  play(() => {
    reply =
      anonymous().post("/_calls/account/join", `{"email":"bo@example.com","password":"a-password"}`)
    expect reply.text_at("kind") == "out_of_date"  // That is the answer for an unknown export.
    expect anonymous().send(Server.people.invite("bo", "bo@example.com", :helper)) fails e
      and e.kind is :signed_out
    expect anonymous().send(Server.account.sign_in("bo@example.com", "a-password")) fails _
  })
}

test "the owner gives their name, and later signs out" with scenarios, test_tabs {
  play(() => {
    tab = open_tab("/sign-in")
    sign_in_by_form(tab, "owner", "a-password")
    expect tab.address() == "/"
    tab.visit("/account")
    tab.type("What the crew call you", "Ah Seng")
    tab.click("Save name")
    expect tab.has_text(css(".shell > header"), "Ah Seng")
    tab.click(css(".shell > header button"))
    tab.click("Sign out")
    expect tab.is_visible("Crew sign-in")
  })
}

test "nobody can take another's name, even one who has left, or a name that shows nothing"
    with scenarios {
  taken = "Someone else on the crew has that name."
  (name, reason) = each(
    (UserName("Owner"), taken),
    ("ow\u{200b}ner ", taken),
    ("Bo", taken),
    ("\u{3164}", "Enter a name that can be read."),
  )
  play(() => {
    (owner, ann, (_, bo_id)) = (signed_in("owner"), joined("ann"), invited("bo"))
    owner.send(Server.people.set_disabled(bo_id, true))
    expect refusal(ann, Server.account.rename(Edit.of("ann", name))) == reason
    expect refusal(owner, Server.people.invite(name, "cy@example.com", :helper)) == reason
    expect refusal(ann, Server.account.rename(Edit.of("ann", "Ann"))) == ""
  })
}

test "of two people who take one name at the same moment, one gets it" with scenarios {
  set_time_limit(2m)
  play(() => {
    racing = [
      joined("ann").new_call(Server.account.rename(Edit.of("ann", "Mei"))),
      joined("bo").new_call(Server.account.rename(Edit.of("bo", "mei"))),
    ]
    simulate(only: [], () => {
      replies = tasks.map_index(2, i => racing[i].send())
      expect replies.map(reply => reply.status()).sorted() == [200, 400]
    })
  })
}

test "someone who picks a name that's taken is told so" with scenarios, test_tabs {
  play(() => {
    tab = joined("ann").open_tab("/account")
    tab.type("What the crew call you", "Owner")
    tab.click("Save name")
    expect tab.is_visible("Name: Someone else on the crew has that name.")
  })
}

test "a new name shows on someone's proposal, roll and note, and their ballot stays"
    with scenarios, test_tabs {
  play(() => {
    (crew, id) = otah_in_vote()
    crew.ann.send(Server.voting.cast(id, :challenger))
    crew.ann.send(Server.notes.add(id, "Shiok!"))
    _ = crew.ann.send(Server.account.rename(Edit.of("ann", "Ann Tan")))

    tab = challenge_tab(crew.bo, id)
    expect tab.is_visible("Proposed by Ann Tan")
    expect tab.texts(css(".voter")) == ["mei", "Ann Tan", "bo"]
    expect tab.texts(css(".voted .voter")) == ["Ann Tan"]
    expect tab.texts(css(".notes small")) == ["Ann Tan, 1 Mar 2027, 5:00pm"]
    expect crew.ann.send(Server.voting.my_vote(id)) == :challenger
  })
}
