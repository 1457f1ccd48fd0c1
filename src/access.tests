import calls { Edit, Seen }
import test_tabs { css, open_tab }
import server/access_test { Customer }
import server/scenarios { TestClient, anonymous, wait }
import server/two_worlds
import ./challenges
import ./dish { Listing }
import ./helpers {
  adding, day, decide, dish_id, invited, joined, open_stall, opening, opening_for_all,
  otah_proposed, plain_listing, proposal, signed_in, tasted,
}
import ./main { play }
import ./menu
import ./people
import ./proposals
import ./records
import ./setup { FirstDish }
import ./voting

// This finds each export by itself. The crew all work on the same data, so what it tests is that
// each role, and anyone who has left, is refused whatever isn't listed for them below.
test "each role is kept to its own routes" with scenarios {
  set_time_limit(5m)
  access_test.run(play_with_menu, set_up_crew, [
    :shared("/*"),
    :shared_reply("/_calls/menu/items"),  // The menu and the records are public.
    :shared_reply("/_calls/records/*"),
  ])
}

// What a role may use comes after `except`, so that a route that's added later is refused too.
const not_for_visitors = """
  /_calls/* except /_calls/menu/items /_calls/records/* /_calls/signboard/get /_calls/account/me
  /_calls/account/sign_in /_calls/reset/* /_calls/session /_calls/sign_out
  """

const not_for_family = """
  /_calls/setup/* /_calls/signboard/* /_calls/voting/close /_calls/voting/end_vote
  /_calls/rolls/add /_calls/people/* except /_calls/signboard/get /_calls/people/list
  """

fn play_with_menu(scene: fn()) {
  play(() => {
    _ = open_stall(names: access_test.names.flat_map(name => [1, 2, 3, 4].map(n => "{name} {n}")))
    scene()
  })
}

// This is called for each of two helpers, on one server.
fn set_up_crew(name: Str) -> Customer {
  (helper, signed_out, owner) = (joined(name), joined("old-{name}"), signed_in("owner"))
  expect signed_out.post("/_calls/sign_out", "").status() == 204
  ((family, _), (leaver, leaver_id)) =
    (invited("aunt-{name}", :family), invited("left-{name}", :family))
  owner.send(Server.people.set_disabled(leaver_id, true))
  add_challenge_at_each_stage([copy owner, copy helper, copy family], name)
  Customer {
    people: [helper],
    staff: [owner, copy family],
    staff_only: [
      "/_calls/people/*", "/_calls/setup/*", "/_calls/signboard/update",
      "/_calls/menu/update_listing", "/_calls/voting/open_vote", "/_calls/voting/close",
      "/_calls/voting/end_vote", "/_calls/rolls/add",
    ],
    refused: [(signed_out, not_for_visitors), (leaver, not_for_visitors), (family, not_for_family)],
  }
}

// Both helpers have to send the same calls, so each roll has four. That's enough for either crew.
fn add_challenge_at_each_stage(crew: [TestClient], name: Str) {
  (owner, helper, loser) = (crew[0], crew[1], dish_id("{name} 1"))
  (decided, id) = (
    owner.send(proposal("{name} otah", "{name} 1")),
    owner.send(proposal("{name} rojak", "{name} 2")),
  )
  for each_id in [decided, id] {
    owner.send(opening(each_id, ["owner", name, "old-{name}", "aunt-{name}"]))
  }

  decide(crew, decided, [:challenger, :challenger, :challenger])
  helper.send(Server.voting.cast(id, :challenger))
  helper.send(Server.notes.add(id, "{name} likes it"))
  _ = helper.send(Server.proposals.comeback(dish_id("{name} 3"), loser, name, day("2027-03-09")))
}

test "a vote that has no roll needs one ballot" {
  expect closing_refusal(none, 0)?.error() == calls.invalid("Nobody has voted yet.")
  expect closing_refusal(none, 1) is none
}

// ## Secrets
// Each of these plays a scene twice, changing only a secret, and fails if any route then sends an
// outsider something different.

// two_worlds makes up an outsider's writes by varying one that has worked, so it needs to see each
// of the fussier mutations work. This has `setup.remove` and `voting.end_vote` do so, and leaves
// Chicken Rice as a loser.
fn stall_with_loser() -> TestClient {
  owner = signed_in("owner")
  owner.send(Server.setup.add("Kaya", plain_listing))
  for first in owner.send(Server.setup.dishes()) else [] {
    owner.send(Server.setup.remove(first.id))
  }

  _ = open_stall()
  decide([copy owner], tasted(owner, "Rojak", "Chicken Rice"), [:challenger])
  unattended = tasted(owner, "Popiah", "Satay")
  wait(168h, jumps: 2)
  owner.send(Server.voting.end_vote(unattended))
  owner
}

// Each outsider sends the rest of those mutations, and then tries them on the challenge `id`.
fn send_fussy_calls(outsiders: [TestClient], id: Str) {
  cards = anonymous().send(Server.records.all_dishes())
  loser = cards.first_where(card => card.name == "Chicken Rice")?.id else panic("it isn't listed")
  (satay, planned) = (dish_id("Satay"), day("2027-03-20"))
  delay = Edit.of(planned, day("2027-03-21"))
  for outsider in outsiders {
    for call in [
      Server.proposals.new_dish(satay, "Kaya", plain_listing, "", planned),
      Server.proposals.comeback(satay, loser, "", planned),
    ] {
      own_id = outsider.send(call) catch _ { continue }
      _ = outsider.send(Server.proposals.move_tasting(own_id, delay))
      outsider.send(Server.proposals.withdraw(own_id))
    }

    _ = outsider.post_call(Server.proposals.move_tasting(id, delay))
    _ = outsider.post_call(Server.voting.end_vote(id))
    for card in cards {
      _ = outsider.post_call(Server.proposals.comeback(card.id, card.id, "", planned))
      _ = outsider.post_call(Server.setup.remove(card.id))
    }
  }
}

test "while a vote is open, not even the owner can tell how someone voted" with scenarios {
  set_time_limit(5m)
  two_worlds.run(
    play,
    worlds => {
      (owner, ann, bo) = (stall_with_loser(), joined("ann"), joined("bo"))
      (id, outsiders) = (tasted(owner, "Otah", "Laksa"), [owner, copy bo, anonymous()])
      _ = worlds.secretly_either(
        owner: ann,
        outsiders,
        () => ann.post_call(Server.voting.cast(id, :challenger)),
        () => ann.post_call(Server.voting.cast(id, :incumbent)),
      )
      send_fussy_calls(outsiders, id)
      _ = bo.post_call(Server.voting.close(id))
    },
    except: ["POST /_calls/voting/close"],  // That's meant to tell the score, if an owner calls it.
  )
}

test "once a vote is closed, nothing but its score says who voted which way" with scenarios {
  set_time_limit(5m)
  two_worlds.run(play, worlds => {
    (owner, ann, bo) = (stall_with_loser(), joined("ann"), joined("bo"))
    id = tasted(owner, "Otah", "Laksa")
    owner.send(adding(id, "ann"))  // so that two_worlds has seen this work
    _ = worlds.secretly_either(
      owner: ann,
      outsiders: [copy owner, anonymous()],
      () => disagree(ann, bo, id),
      () => disagree(bo, ann, id),
    )
    owner.send(Server.voting.close(id))
    send_fussy_calls([owner, anonymous()], id)
  })
}

test "once a vote has had no result, nothing says how anyone voted" with scenarios {
  set_time_limit(5m)
  two_worlds.run(play, worlds => {
    (owner, ann, bo) = (stall_with_loser(), joined("ann"), joined("bo"))
    (id, outsiders) = (tasted(owner, "Otah", "Laksa"), [copy owner, bo, anonymous()])
    owner.send(adding(id, "ann"))  // so that two_worlds has seen this work
    _ = worlds.secretly_either(
      owner: ann,
      outsiders,
      () => ann.post_call(Server.voting.cast(id, :challenger)),
      () => ann.post_call(Server.voting.cast(id, :incumbent)),
    )
    send_fussy_calls(outsiders, id)
    wait(168h, jumps: 2)
    owner.send(Server.voting.end_vote(id))
  })
}

fn disagree(in_favor: TestClient, against: TestClient, id: Str) -> scenarios.Reply {
  in_favor.send(Server.voting.cast(id, :challenger))
  against.post_call(Server.voting.cast(id, :incumbent))
}

test "a visitor can't tell who proposed a dish, or what was said of it" with scenarios {
  set_time_limit(5m)
  is_decided = each(false, true)
  two_worlds.run(play, worlds => {
    (owner, ann) = (open_stall(), joined("ann"))
    _ = worlds.secretly_either(
      owner: ann,
      outsiders: [anonymous()],
      () => propose_saying(ann, "It's cheap."),
      () => propose_saying(owner, "It's quick."),
    )
    if is_decided {
      id = copy owner.send(Server.challenges.all_open())[0].id
      owner.send(opening_for_all(owner, id))
      decide([owner, ann], id, [:challenger, :incumbent])
    }
  })
}

fn propose_saying(person: TestClient, words: Str) -> scenarios.Reply {
  id = person.send(
    Server.proposals.new_dish(dish_id("Laksa"), "Otah", plain_listing, words, day("2027-03-09"))
  )
  person.post_call(Server.notes.add(id, words))
}

test "a visitor can't tell who is on a roll" with scenarios {
  set_time_limit(5m)
  is_decided = each(false, true)
  two_worlds.run(play, worlds => {
    (owner, ann, _, _) = (open_stall(), joined("ann"), joined("bo"), joined("cy"))
    id = ann.send(proposal("Otah", "Laksa"))
    (with_bo, with_cy) = (opening(id, ["owner", "ann", "bo"]), opening(id, ["owner", "ann", "cy"]))
    _ = worlds.secretly_either(
      owner: owner,
      outsiders: [anonymous()],
      () => owner.post_call(with_bo),
      () => owner.post_call(with_cy),
    )
    if is_decided { decide([owner, ann], id, [:challenger, :incumbent]) }
  })
}

test "only the family can tell what a helper's email address is" with scenarios {
  set_time_limit(5m)
  two_worlds.run(play, worlds => {
    (owner, bo) = (stall_with_loser(), joined("bo"))
    _ = worlds.secretly_either(
      owner: owner,
      outsiders: [bo, anonymous()],
      () => owner.post_call(Server.people.invite("Ann", "ann@example.com", :helper)),
      () => owner.post_call(Server.people.invite("Ann", "amy@example.com", :helper)),
    )
    send_fussy_calls([bo, anonymous()], tasted(owner, "Otah", "Laksa"))
  })
}

test "until the menu is open, only an owner can tell what's on the list for it" with scenarios {
  set_time_limit(5m)
  two_worlds.run(
    play,
    worlds => {
      (owner, ann, (mei, _)) = (signed_in("owner"), joined("ann"), invited("mei", :family))
      outsiders = [ann, mei, anonymous()]
      _ = worlds.secretly_either(
        owner: owner,
        outsiders,
        () => owner.post_call(Server.setup.add("Laksa", plain_listing)),
        () => owner.post_call(Server.setup.add("Satay", Listing { price: 8.00 })),
      )

      // Someone who was an owner, and is no longer, may still have a dish's id.
      (id, planned) = (copy (owner.send(Server.setup.dishes()) else [])[0].id, day("2027-03-09"))
      guess = [FirstDish { id, name: "Laksa", listing: plain_listing }]
      for outsider in outsiders {
        _ = outsider.post_call(Server.proposals.comeback(id, id, "", planned))
        _ = outsider.post_call(Server.proposals.new_dish(id, "Laksa", plain_listing, "", planned))
        _ = outsider.post_call(Server.setup.open_menu(Seen.of(guess)))
        _ = outsider.post_call(
          Server.menu.update_listing(id, Edit.of(plain_listing, plain_listing))
        )
      }
    },
    // No proposal works yet, so two_worlds has none to vary. It still compares those in the scene.
    except: ["POST /_calls/proposals/comeback", "POST /_calls/proposals/new_dish"],
  )
}

// ## Through the page

test "someone who opens a screen that isn't for them is told why" with scenarios, test_tabs {
  play(() => {
    (crew, _) = otah_proposed()
    no_permission = "You don't have permission to do that."
    expect crew.owner.open_tab("/setup").is_visible("The menu is already open.")
    expect crew.mei.open_tab("/setup").is_visible("Only the owner can do that.")
    expect crew.ann.open_tab("/setup").is_visible(no_permission)
    expect crew.ann.open_tab("/people").is_visible(no_permission)
    expect open_tab("/people", browser: "visitor").texts(css("h1")) == ["Crew sign-in"]
  })
}
