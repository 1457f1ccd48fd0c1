// Takes the longest names that are allowed through every screen, on a phone.
import calls { Edit }
import test_tabs { BrowserTab, css }
import server/scenarios { TestClient, anonymous }
import ./account { joined, signed_in }
import ./main { play }
import ./proposals { dish_id, proposal }
import ./records
import ./signboard { Signboard }
import ./notes
import ./people
import ./voting

// W is the widest English letter, and U+FDFD is about the widest character of all.
test "no name makes a screen wider than a phone, or is cut off" with scenarios, test_tabs {
  set_time_limit(5m)
  letter = each("W", "鱻", "\u{fdfd}")
  play(() => {
    (owner, ann) = (signed_in("owner"), joined("ann"))
    (challenger, incumbent) = (letter.repeat(60), letter.repeat(59) + "M")
    sign = Signboard { name: letter.repeat(60), location: letter.repeat(100) }
    _ = owner.send(Server.signboard.update(Edit.of(Signboard {}, sign)))
    _ = owner.send(Server.account.rename(Edit.of("Owner", letter.repeat(99) + "M")))
    _ = ann.send(Server.account.rename(Edit.of("ann", letter.repeat(100))))
    owner.send(Server.people.invite("Cy", "{"w".repeat(64)}@example.com", :helper))
    office = phone(owner)
    set_up_menu(office, incumbent)

    id = ann.send(proposal(challenger, incumbent))
    ann.send(Server.notes.add(id, letter.repeat(500)))
    tour(office, id, [challenger, incumbent])
    owner.send(Server.voting.open_vote(id))
    ann.send(Server.voting.cast(id, :challenger))
    tour(office, id, [challenger, incumbent])
    expect office.texts(css(".ballot button")) == [challenger, incumbent]

    office.click("Close the vote")
    expect_fit(office)
    office.click("Close and count")
    tour(office, id, [challenger, incumbent])
    office.visit("/dishes/{dish_id(challenger)}")
    office.click("Edit")
    expect_fit(office)

    // The loser is now listed as a comeback, and the refusal names it.
    tab = phone(ann)
    tab.visit("/challenges/new?against={dish_id(challenger)}")
    submit_dish(tab, incumbent, "Propose it")
    expect tab.has_text(css("form"), "has been tried before")
    expect_fit(tab)
    tab.click("A comeback")
    expect_fit(tab)

    visitor = phone(anonymous())
    expect visitor.texts(css(".dish h2")) == [challenger]
    expect_fit(visitor)
  })
}

fn phone(person: TestClient) -> BrowserTab {
  tab = person.open_tab("/")
  tab.resize(390, 800)
  tab
}

fn set_up_menu(office: BrowserTab, name: Str) {
  office.visit("/setup")
  for _ in 0..2 { submit_dish(office, name, "Add dish") }
  expect office.has_text(css("form"), "is already on your list")
  expect_fit(office)
  office.click("Open the menu")
  office.click("Open it")
}

fn submit_dish(tab: BrowserTab, name: Str, button: Str) {
  tab.paste("Name", name)
  tab.type("Price ($)", "5")
  tab.click(button)
}

// This ends on the challenge's screen.
fn tour(tab: BrowserTab, challenge_id: Str, rivals: [Text]) {
  dishes = anonymous().send(Server.records.all_dishes()).map(card => "/dishes/{card.id}")
  others: List<Text> = ["/", "/challenges", "/challenges/new", "/dishes", "/people", "/account"]
  for address in dishes + others + ["/challenges/{challenge_id}"] {
    tab.visit(address)
    expect_fit(tab)
  }

  expect tab.texts(css("h1")) == [rivals.join(" vs ")]
}

// A dialog, or a box that clips or scrolls, can hide part of a name without widening the page.
fn expect_fit(tab: BrowserTab) {
  boxes = ["html", "dialog", "main", "h1", "h2", "p", "li", "a", "main button", "div:has(> table)"]
  spilling = boxes.filter(box => tab.count(css(box)) > 0 and tab.overflows_horizontally(css(box)))
  expect (tab.address(), spilling) == (tab.address(), [])
}
