import test_tabs { css, open_tab }
import server/scenarios { becomes_true, wait }
import ./helpers { decide, invited, joined, open_stall, opening_for_all, proposal, tasted }
import ./main { play }
import ./voting

test "open challenges are listed by their tasting's day, and only for the crew"
    with scenarios, test_tabs {
  play(() => {
    (owner, ann) = (open_stall(), joined("ann"))
    expect ann.open_tab("/challenges").is_visible("No dish is being challenged right now.")
    decide([copy owner, copy ann], tasted(owner, "Prata", "Satay"), [:challenger, :challenger])
    _ = ann.send(proposal("Otah", "Chicken Rice", "2027-03-09"))
    _ = owner.send(proposal("Rojak", "Prata", "2027-03-02"))
    _ = ann.send(proposal("Popiah", "Laksa", "2027-03-01"))
    wait(7h)

    tab = ann.open_tab("/challenges")
    expect tab.texts(css(".open .name"))
      == ["Popiah", "Laksa", "Rojak", "Prata", "Otah", "Chicken Rice"]
    expect tab.texts(css(".open .badge"))
      == ["Tasting overdue", "Tasting today", "Tasting in 7 days"]
    expect tab.texts(css(".open small"))
      == ["Proposed by ann", "Proposed by Owner", "Proposed by ann"]
    expect tab.texts(css(".results strong")) == ["Prata replaced Satay"]
    expect open_tab("/challenges", browser: "visitor").is_visible("Crew sign-in")
  })
}

test "opening a vote brings its tasting's day forward to today, but never puts it back"
    with scenarios, test_tabs {
  play(() => {
    (owner, ann) = (open_stall(names: ["Laksa", "Satay"]), joined("ann"))
    otah = ann.send(proposal("Otah", "Laksa", "2027-03-03"))
    rojak = ann.send(proposal("Rojak", "Satay", "2027-03-20"))
    wait(96h, jumps: 2)
    expect ann.open_tab("/challenges").texts(css(".open .badge"))
      == ["Tasting overdue", "Tasting in 15 days"]

    for id in [otah, rojak] { owner.send(opening_for_all(owner, id)) }
    expect ann.send(Server.challenges.all_open()).map(it => "{it.challenger.name} {it.tasting_on}")
      == ["Otah 2027-03-03", "Rojak 2027-03-05"]
  })
}

test "before the tasting, each person is offered just what they may do" with scenarios, test_tabs {
  play(() => {
    (owner, ann, bo, (mei, _)) =
      (open_stall(), joined("ann"), joined("bo"), invited("mei", :family))
    address = "/challenges/{ann.send(proposal("Otah", "Laksa"))}"
    buttons = css("main button")
    expect bo.open_tab(address).texts(buttons) == ["Add note"]
    expect ann.open_tab(address).texts(buttons) == ["Move the tasting", "Withdraw", "Add note"]
    expect mei.open_tab(address).texts(buttons)
      == ["We've tasted both", "Move the tasting", "Add note"]
    expect owner.open_tab(address).texts(buttons)
      == ["We've tasted both", "Move the tasting", "Withdraw", "Add note"]
  })
}

test "a proposer moves a tasting and then withdraws, and another's screen follows"
    with scenarios, test_tabs {
  play(() => {
    (owner, ann) = (open_stall(), joined("ann"))
    address = "/challenges/{ann.send(proposal("Otah", "Laksa", "2027-03-05"))}"
    (tab, watching) = (ann.open_tab(address), owner.open_tab(address))
    tab.click("Move the tasting")
    tab.type("Tasting day", "2027-02-05")
    tab.click("Save")
    expect tab.is_visible("That day has already passed.")
    tab.type("Tasting day", "2027-03-02")
    tab.click("Save")
    expect becomes_true(5s, () => watching.is_visible("Tasting on 2 Mar 2027"))
    expect watching.is_visible("Tasting tomorrow")

    tab.click("Withdraw")
    tab.click("Withdraw it")
    expect tab.address() == "/challenges" and tab.is_visible("There are no results yet.")
    expect becomes_true(5s, () => watching.has_text(css("body"), "It may have been withdrawn."))
  })
}

test "a person is reminded of just the open votes that they haven't voted in"
    with scenarios, test_tabs {
  play(() => {
    (owner, ann) = (open_stall(), joined("ann"))
    owner.send(Server.voting.cast(tasted(owner, "Otah", "Chicken Rice"), :challenger))
    ann.send(Server.voting.cast(tasted(owner, "Rojak", "Laksa"), :incumbent))
    _ = ann.send(proposal("Popiah", "Satay", "2027-03-02"))
    tab = ann.open_tab("/challenges")
    expect tab.texts(css(".open .badge")) == ["Needs your vote", "You've voted", "Tasting tomorrow"]
    expect tab.texts(css(".waiting")) == ["1"]
  })
}

test "the latest ten results are listed, and each leads to its challenge"
    with scenarios, test_tabs {
  play(() => {
    crew = [open_stall(names: ["Dish 0"])]
    for n in 1..=10 {
      decide(crew, tasted(crew[0], "Dish {n}", "Dish {n - 1}"), [:challenger])
    }

    decide(crew, tasted(crew[0], "Otah", "Dish 10"), [:incumbent])
    tab = crew[0].open_tab("/challenges")
    listed = tab.texts(css(".results strong"))
    expect listed.size == 10 and listed[9] == "Dish 2 replaced Dish 1"
    expect listed[0] == "Dish 10 held off Otah" and tab.texts(css(".score"))[0] == "1–0"
    tab.click("Dish 10 held off Otah")
    expect tab.texts(css(".winner strong, .winner span")) == ["Dish 10", "1 vote"]
  })
}
