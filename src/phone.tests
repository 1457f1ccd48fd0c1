// Takes the longest names that are allowed through every screen, on a phone.
import calls { Edit }
import test_tabs { BrowserTab, css }
import server/scenarios { TestClient, anonymous, wait }
import ./account
import ./helpers { choose_change, dish_id, joined, opening, proposal, signed_in }
import ./main { play }
import ./notes
import ./people
import ./records
import ./signboard { Signboard }
import ./voting

// W is the widest English letter, and U+FDFD is about the widest character of all.
test "no name makes a screen wider than a phone, and a dish's stays whole"
    with scenarios, test_tabs {
  set_time_limit(5m)
  letter = each("W", "鱻", "\u{fdfd}")
  play(() => visit_every_screen(letter, tab => expect_nothing_spills(tab)))
}

// A browser takes a run of joined emoji, or of Korean first consonants, for one letter.
test "a name that can't be wrapped doesn't widen a screen, or push a choice or a price off it"
    with scenarios, test_tabs {
  set_time_limit(5m)
  piece = each("🍜\u{200d}", "\u{1100}")
  play(() => visit_every_screen(piece, tab => expect_usable(tab)))
}

// A dialog, or a box that clips or scrolls, can hide part of a name without widening the page.
fn expect_nothing_spills(tab: BrowserTab) {
  boxes = [
    "html", "dialog", "main", "h1", "h2", "p", "li", "a", "main button", ".corner",
    "label", "form",
    "div:has(> table)",
  ]
  spilling = boxes.filter(box => tab.count(css(box)) > 0 and tab.overflows_horizontally(css(box)))
  expect (tab.address(), spilling) == (tab.address(), [])
}

fn expect_usable(tab: BrowserTab) {
  expect not tab.overflows_horizontally(css("html"))
  needed = css(".card button, .corner, .price, dialog button, dialog input, .card select")
  if tab.is_visible(needed) {
    expect tab.bounding_boxes(needed).all(box => box.x >= 0.0 and box.x + box.width <= 390.0)
  }
}

// Every name is as many of `piece` as are allowed.
fn visit_every_screen(piece: Str, check: fn(BrowserTab)) {
  (owner, ann) = (signed_in("owner"), joined("ann"))
  for name in ["bo", "di", "ed"] {
    _ = joined(name).send(Server.account.rename(Edit.of(name, repeated(piece, 98) + name)))
  }

  (challenger, incumbent) = (repeated(piece, 60), repeated(piece, 59) + "M")
  sign = Signboard { name: repeated(piece, 60), location: repeated(piece, 100) }
  _ = owner.send(Server.signboard.update(Edit.of(Signboard {}, sign)))
  _ = owner.send(Server.account.rename(Edit.of("Owner", repeated(piece, 99) + "M")))
  _ = ann.send(Server.account.rename(Edit.of("ann", repeated(piece, 100))))
  owner.send(Server.people.invite("Cy", "{"w".repeat(64)}@example.com", :helper))
  office = phone(owner)
  set_up_menu(office, incumbent, check)

  check_short_vote(piece, incumbent, office, check)
  id = ann.send(proposal(challenger, incumbent))
  ann.send(Server.notes.add(id, repeated(piece, 500)))
  check_disabling("{challenger} vs {incumbent}", office, check)
  tour(office, id, check)
  owner.send(opening(id, ["owner", "ann", "bo"]))
  ann.send(Server.voting.cast(id, :challenger))
  tour(office, id, check)
  expect office.texts(css("h1")) == ["{challenger} vs {incumbent}"]
  expect office.texts(css(".ballot button")) == [challenger, incumbent]

  office.click("Vote for {challenger}")
  office.click("Close the vote")
  check(office)
  office.click("Close and count")
  tour(office, id, check)
  office.visit("/dishes/{dish_id(challenger)}")
  office.click("Edit")
  check(office)

  // The loser is now listed as a comeback, and the refusal names it.
  tab = phone(ann)
  tab.visit("/challenges/new?against={dish_id(challenger)}")
  submit_dish(tab, incumbent, "Propose it")
  expect tab.has_text(css("form"), "has been tried before")
  check(tab)
  tab.click("A comeback")
  check(tab)

  visitor = phone(anonymous())
  expect visitor.texts(css(".dish h2")) == [challenger]
  check(visitor)
}

// Nobody votes in this one, so it has no result, which the later tours then list.
fn check_short_vote(piece: Str, incumbent: Str, office: BrowserTab, check: fn(BrowserTab)) {
  owner = signed_in("owner")
  id = owner.send(proposal(repeated(piece, 59) + "N", incumbent))
  office.visit("/challenges/{id}")
  office.click("We've tasted both")
  office.click("Open the vote")
  expect office.has_text(css("dialog"), "3 tasters are needed")
  check(office)
  office.click("Cancel")

  owner.send(opening(id, ["ann", "bo", "di"]))
  office.visit("/account")
  wait(168h, jumps: 2)
  office.visit("/challenges/{id}")
  office.type("Someone else who tasted both", repeated(piece, 98) + "ed")
  check(office)
  office.click("End with no result")
  check(office)
  office.click("End the vote")
  expect office.is_visible("No result: too few voted")
  check(office)
}

fn check_disabling(title: Str, office: BrowserTab, check: fn(BrowserTab)) {
  office.visit("/people")
  choose_change(office, "ann", "Disable")
  expect office.has_text(css("dialog"), title)
  check(office)
  office.click("Cancel")
}

fn repeated(piece: Str, most_chars: Int) -> Text { piece.repeat(most_chars / piece.char_count()) }

fn phone(person: TestClient) -> BrowserTab {
  tab = person.open_tab("/")
  tab.resize(390, 800)
  tab
}

fn set_up_menu(office: BrowserTab, name: Str, check: fn(BrowserTab)) {
  office.visit("/setup")
  for _ in 0..2 { submit_dish(office, name, "Add dish") }
  expect office.has_text(css("form"), "is already on your list")
  check(office)
  office.click("Open the menu")
  office.click("Open it")
}

fn submit_dish(tab: BrowserTab, name: Str, button: Str) {
  tab.paste("Name", name)
  tab.type("Price ($)", "5")
  tab.click(button)
}

// This ends on the challenge's screen.
fn tour(tab: BrowserTab, challenge_id: Str, check: fn(BrowserTab)) {
  dishes = anonymous().send(Server.records.all_dishes()).map(card => "/dishes/{card.id}")
  others: List<Text> = ["/", "/challenges", "/challenges/new", "/dishes", "/people", "/account"]
  for address in dishes + others + ["/challenges/{challenge_id}"] {
    tab.visit(address)
    check(tab)
  }
}
