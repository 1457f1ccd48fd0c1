// What the scenes share, apart from `play` in main.tests, which starts one.
//
// `Server.FILE.NAME(…)` makes the call that the page would. A client's `send` sends it and returns
// the result, or fails as it would on the page. `post_call` returns the whole reply.
import calls { ExportCall, Seen }
import test_tabs { BrowserTab }
import time
import server/scenarios {
  Checkpoint, TestClient, anonymous, as_user, becomes_true, checkpoint, last_as_reply,
}
import ./account
import ./challenge { Side }
import ./dish { Listing }
import ./menu
import ./people
import ./proposals
import ./reset
import ./roles { Role }
import ./rolls
import ./setup
import ./voting

// Returns what the person is told, or "" if the call works.
pub fn refusal<T: Owned>(person: TestClient, call: ExportCall<T>) -> Text {
  _ = person.send(call) catch e { return copy e.message }
  ""
}

// ## People
// Each is known by the start of their address, so "ann" is ann@example.com.

// The settings in `play` add an owner, who is `signed_in("owner")`.
pub fn signed_in(name: Str) -> TestClient {
  signing_in = Server.account.sign_in("{name}@example.com", "a-password")
  as_user(name).with_login(anonymous().post_call(signing_in))
}

pub fn sign_in_by_form(tab: BrowserTab, name: Str, password: Str) {
  tab.type("Email", "{name}@example.com")
  tab.type("Password", password)
  tab.click("Sign in")
}

// Returns someone who has accepted the owner's invitation, and their account's id.
pub fn invited(name: Str, role: Role = :helper) -> (TestClient, Text) {
  (owner, since) = (signed_in("owner"), checkpoint())
  owner.send(Server.people.invite(name, "{name}@example.com", role))
  anonymous().send(Server.reset.set_password(mailed_code(name, since), "a-password"))
  (signed_in(name), id_of(owner, name))
}

pub fn joined(name: Str) -> TestClient { invited(name).0 }

// Returns the code in the newest mail to them, which starts with a link that ends in it.
pub fn mailed_code(name: Str, since: Checkpoint) -> Text {
  to_them: Text = "MAIL {name.lower_ascii()}@example.com"
  expect becomes_true(20s, () => not since.outgoing_calls(to_them).is_empty())
  line = copy last_as_reply(since.outgoing_calls(to_them)).body.lines()[0]
  Text(line.cut('#').1 else line)
}

pub fn id_of(staff: TestClient, name: Str) -> Text {
  everyone = staff.send(Server.people.list())
  copy (everyone.first_where(it => it.email == "{name}@example.com") else panic("not listed")).id
}

// Picks something, such as "Disable", from a person's menu on the Crew screen.
pub fn choose_change(office: BrowserTab, name: Str, change: Str) {
  office.click("Change {name}@example.com")
  office.click(change)
}

// ## The menu

pub const plain_listing = Listing { price: 5.00 }

// Opens the menu, and returns the owner.
pub fn open_stall(names: List<Text> = ["Chicken Rice", "Laksa", "Satay"]) -> TestClient {
  owner = signed_in("owner")
  for name in names { owner.send(Server.setup.add(name, plain_listing)) }

  owner.send(Server.setup.open_menu(Seen.of(owner.send(Server.setup.dishes()) else [])))
  owner
}

// Fills in the form for a first dish or a challenger, and sends it.
pub fn submit_dish(tab: BrowserTab, name: Str, price: Str, button: Str) {
  tab.type("Name", name)
  tab.type("Price ($)", price)
  tab.click(button)
}

pub fn menu_lines() -> List<Text> {
  anonymous().send(Server.menu.items()).map(item => "{item.number else 0} {item.name}")
}

// This is for a dish that's on the menu.
pub fn dish_id(name: Str) -> Text {
  items = anonymous().send(Server.menu.items())
  items.first_where(item => item.name == name)?.id else panic("there's no such dish")
}

// ## Challenges

pub fn day(text: Str) -> time.Date { time.Date.parse(text) else panic("that isn't a date") }

pub fn proposal(name: Str, incumbent: Str, tasting_on: Str = "2027-04-10") -> ExportCall<Text> {
  Server.proposals.new_dish(dish_id(incumbent), name, plain_listing, "", day(tasting_on))
}

pub fn challenge_tab(person: TestClient, id: Str) -> BrowserTab {
  person.open_tab("/challenges/{id}")
}

// The call that opens a challenge's vote with these people on its roll.
pub fn opening(id: Str, names: [Str]) -> ExportCall<()> {
  owner = signed_in("owner")
  Server.voting.open_vote(id, names.map(name => id_of(owner, name)))
}

// The call that opens a vote with the whole crew on its roll.
pub fn opening_for_all(owner: TestClient, id: Str) -> ExportCall<()> {
  able = owner.send(Server.people.list()).filter(it => not it.is_invited and not it.is_disabled)
  Server.voting.open_vote(id, able.map(it => copy it.id))
}

// The call that adds someone to a vote's roll.
pub fn adding(id: Str, name: Str) -> ExportCall<()> {
  Server.rolls.add(id, id_of(signed_in("owner"), name))
}

// Proposes a dish and opens its vote to the whole crew. Returns the challenge's id.
pub fn tasted(owner: TestClient, name: Str, incumbent: Str) -> Text {
  id = owner.send(proposal(name, incumbent))
  owner.send(opening_for_all(owner, id))
  id
}

// Has the first of the crew vote for `sides`, and closes the vote. The owner comes first.
pub fn decide(crew: [TestClient], id: Str, sides: [Side]) {
  for i, side in sides { crew[i].send(Server.voting.cast(id, side)) }
  crew[0].send(Server.voting.close(id))
}

// ## A stall with its crew

// Mei is family, and Ann, Bo and Cy are helpers.
pub data Crew {
  owner: TestClient,
  mei: TestClient,
  ann: TestClient,
  bo: TestClient,
  cy: TestClient,
}

pub fn crew_of_five(dishes: List<Text> = ["Laksa", "Satay"]) -> Crew {
  Crew {
    owner: open_stall(names: dishes),
    mei: invited("mei", :family).0,
    ann: joined("ann"),
    bo: joined("bo"),
    cy: joined("cy"),
  }
}

pub fn Crew.disabling(self, name: Str, is_disabled: Bool = true) -> ExportCall<()> {
  Server.people.set_disabled(id_of(@owner, name), is_disabled)
}

// Ann has proposed Otah against Laksa. Returns the crew, and that challenge's id.
pub fn otah_proposed() -> (Crew, Text) {
  crew = crew_of_five()
  id = crew.ann.send(proposal("Otah", "Laksa"))
  (crew, id)
}

// Mei has then opened its vote, with herself, Ann and Bo on the roll.
pub fn otah_in_vote() -> (Crew, Text) {
  (crew, id) = otah_proposed()
  crew.mei.send(opening(id, ["mei", "ann", "bo"]))
  (crew, id)
}
