// Follows the steps under "Try it" in README.md, so change the two together.
import test_tabs { css, open_tab }
import server/scenarios { becomes_true, checkpoint, wait }
import ./helpers { mailed_code, sign_in_by_form, submit_dish }
import ./main { play }

test "the README's example goes from no data to a changed menu" with scenarios, test_tabs {
  play(() => {
    (office, since) = (open_tab("/"), checkpoint())
    office.click("Crew sign-in")
    sign_in_by_form(office, "owner", "a-password")

    office.click("Set up the menu")
    submit_dish(office, "Laksa", "5", "Add dish")
    submit_dish(office, "Satay", "8", "Add dish")
    office.click("Open the menu")
    office.click("Open it")

    office.click("Crew")
    office.type("Their name", "Ann")
    office.type("Their email", "ann@example.com")
    office.click("Invite")

    tab = open_tab("/reset#{mailed_code("ann", since)}", browser: "private")
    tab.type("Password", "another-password")
    tab.click("Set password")
    tab.click("Sign in with it")
    sign_in_by_form(tab, "ann", "another-password")

    tab.click("Challenge Laksa")
    submit_dish(tab, "Otah", "4", "Propose it")

    office.click("Challenges")
    office.click(css(".open a"))
    office.click("We've tasted both")
    for name in ["Owner", "Ann"] { office.click(css("dialog label", text: name)) }
    office.click("Open the vote")

    wait(5s)
    for voter in [office, tab] { voter.click("Vote for Otah") }
    expect becomes_true(5s, () => office.is_visible("2 of 2 voted, 2 needed"))

    office.click("Close the vote")
    office.click("Close and count")
    expect office.is_visible("Otah replaced Laksa")
    office.click("Menu")
    expect office.texts(css(".place, .dish h2")) == ["1", "Otah", "2", "Satay"]
  })
}
