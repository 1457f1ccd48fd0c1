// These tests break each rule in `State.rules` on purpose. The mutations never do, so nothing else
// would notice if a rule were weakened or removed.
import sim
import system
import time
import ./challenge { BallotCount, Roll, Stage, Tally, Verdict }
import ./dish { DishName, Listing }

const now = Moment.epoch() + 1000h

// Ann has proposed otah against satay, and popiah's challenge to laksa is being voted on. Rojak
// has a millisecond of rest left, and chendol's has just ended. Prata is off the menu.
fn sample_state() -> State {
  var db = State {}
  for name in ["laksa", "satay", "rojak", "chendol", "popiah", "otah", "prata"] {
    db.dishes.insert(name, Dish { name, listing: Listing { price: 5.00 } })
  }

  db.menu.insert("laksa", place_at(1))
  db.menu.insert("satay", place_at(2))
  db.menu.insert("rojak", Place { ..place_at(3), defended_at: now - 720h + 1ms })
  db.menu.insert("chendol", Place { ..place_at(4), defended_at: now - 720h })
  db.challenges.insert("proposed", by_ann("otah", "satay"))
  db.challenges.insert("voting", Challenge { ..by_ann("popiah", "laksa"), stage: :voting })
  db.challenges.insert("closed", Challenge { ..by_ann("prata", "rojak"), stage: closed(0, 1) })
  db
}

fn place_at(number: Int) -> Place { Place { number, since: Moment.epoch() } }

fn by_ann(challenger_id: Str, incumbent_id: Str) -> Challenge {
  Challenge {
    challenger_id,
    incumbent_id,
    proposer_id: "ann",
    pitch: "",
    tasting_on: time.date(now),
  }
}

fn closed(challenger: Int, incumbent: Int) -> Stage {
  :closed(Verdict { tally: Tally { challenger, incumbent }, closed_at: now })
}

fn set_stage(edit db: State, id: Str, stage: Stage) {
  _ = db.challenges.update(id, it => { it.stage = stage })
}

fn swap_laksa(edit db: State) {
  db.menu.remove("laksa")
  db.menu.insert("popiah", Place { number: 1, since: now })
}

fn keep_laksa(edit db: State) {
  db.menu.put("laksa", Place { ..place_at(1), defended_at: now })
}

// Returns the name of the first rule that the edit breaks, or "". Anyone but "family" and "owner"
// is a helper.
fn broken_by(user_id: Str, make_edit: fn(edit State)) -> Text {
  broken_from(sample_state(), user_id, make_edit)
}

fn broken_from(before: State, user_id: Str, make_edit: fn(edit State)) -> Text {
  broken_in(tx_of(user_id), before, make_edit)
}

fn tx_of(user_id: Str) -> saved_state.Tx {
  saved_state.fake_tx(user_id, now, (Role.from_name(user_id) else :helper).rank())
}

fn broken_in(take tx: saved_state.Tx, before: State, make_edit: fn(edit State)) -> Text {
  var after = copy before
  make_edit(edit after)
  saved_state.run_rules(before, after, edit tx)
  if tx.broken_rule is some(rule) { "{rule.text()}" } else { "" }
}

fn broken_by_proposal(challenger_id: Str, incumbent_id: Str, user_id: Str = "ann") -> Text {
  broken_by(user_id, db => db.challenges.insert("new", by_ann(challenger_id, incumbent_id)))
}

// Casts the ballots that `stage` says there were, and closes the vote.
fn broken_by_close(stage: Stage, user_id: Str = "owner", change_menu: fn(edit State)) -> Text {
  :closed(verdict) = stage else panic("that isn't a result")
  var before = sample_state()
  for i in 0..verdict.tally.challenger { vote(edit before, "voting", "for {i}", :challenger) }
  for i in 0..verdict.tally.incumbent { vote(edit before, "voting", "against {i}", :incumbent) }
  broken_from(before, user_id, db => {
    set_stage(edit db, "voting", stage)
    change_menu(edit db)
  })
}

fn vote(edit db: State, id: Text, voter_id: Text, side: Side) {
  db.ballots.put((id, voter_id), Private(voter_id, side))
}

test "only the owner can set someone else's name" {
  expect broken_by(each("ann", "owner"), db => db.names.put("ann", "Ann")) == ""
  expect broken_by(each("bo", "family"), db => db.names.put("ann", "Ann"))
    == "only the owner can set someone else's name"
}

test "a person has a name of their own, though namesakes from an earlier release can stay" {
  var before = sample_state()
  for id in ["bo", "other bo"] { before.names.insert(id, "Bo") }
  before.names.insert("ann", "Ann")
  expect broken_from(before, "ann", db => db.names.put("ann", "ANN")) == ""
  expect broken_from(before, "bo", db => db.names.put("bo", "Bo Tan")) == ""
  (id, name) = (each("bo", "cy"), each(UserName("Ann"), "a\u{200b}nn", "\u{410}nn", "\u{3164}"))
  expect broken_from(before, "owner", db => db.names.put(id, name))
    == "a person has a name of their own"
}

test "only the owner edits the signboard" {
  expect broken_by("owner", db => { db.stall.signboard.name = "Ah Seng's" }) == ""
  expect broken_by("family", db => { db.stall.signboard.name = "Mei's" })
    == "only the owner edits the signboard"
}

test "nobody signs a note with another's name" {
  note = Note { author_id: "ann", text: "Shiok!", written_at: now }
  expect broken_by("ann", db => db.notes.put(("voting", "1"), note)) == ""
  expect broken_by("owner", db => db.notes.put(("voting", "1"), note))
    == "nobody signs a note with another's name"
}

// Bo has written a note on Ann's proposal.
fn with_note() -> State {
  var db = sample_state()
  db.notes.insert(("proposed", "1"), Note { author_id: "bo", text: "Too sweet.", written_at: now })
  db
}

test "nobody changes the words of a note" {
  broken = broken_from(with_note(), each("bo", "owner"), db => {
    _ = db.notes.update(("proposed", "1"), it => { it.text = "Shiok!" })
  })

  expect broken == "nobody signs a note with another's name"
}

test "only its author removes a note, unless its challenge is withdrawn" {
  expect broken_from(with_note(), "bo", db => db.notes.remove(("proposed", "1"))) == ""
  expect broken_from(with_note(), "ann", db => {
    db.challenges.remove("proposed")
    db.notes.remove(("proposed", "1"))
  }) == ""

  user_id = each("ann", "family", "owner")
  expect broken_from(with_note(), user_id, db => db.notes.remove(("proposed", "1")))
    == "only its author removes a note"
}

test "nobody has over fifty notes on a challenge, though one who already has can delete them" {
  (written, note) = (each(49, 50, 60), Note { author_id: "bo", text: "Shiok!", written_at: now })
  var before = sample_state()
  for n in 0..written { before.notes.insert(("voting", "{n}"), note) }
  expect broken_from(before, "bo", db => db.notes.insert(("voting", "new"), note))
    == if written < 50 { "" } else { "nobody buries a challenge under notes" }
  expect broken_from(before, "bo", db => db.notes.remove(("voting", "0"))) == ""
}

test "only the family change a dish's price, description or picture, even one's own proposal's" {
  listing = each(
    Listing { price: 5.01 },
    Listing { price: 5.00, description: "Stale." },
    Listing { price: 5.00, picture: :fish },
  )
  name = each("laksa", "otah", "prata")
  expect broken_by(each("family", "owner"), db => db.dishes.put(name, Dish { name, listing })) == ""
  expect broken_by("ann", db => db.dishes.put(name, Dish { name, listing }))
    == "only the family edit a listing"
}

// The owner has listed laksa, and hasn't opened the menu.
fn before_opening() -> State {
  var db = State {}
  db.dishes.insert("laksa", Dish { name: "laksa", listing: Listing { price: 5.00 } })
  db
}

test "only the owner lists the first dishes" {
  (name, listing) = (each("laksa", "satay"), Listing { price: 8.00 })
  expect broken_from(before_opening(), "owner", db => db.dishes.put(name, Dish { name, listing }))
    == ""
  rule = "only the owner lists the first dishes"
  expect broken_from(before_opening(), "family", db => db.dishes.put(name, Dish { name, listing }))
    == rule
  expect broken_from(before_opening(), "family", db => db.dishes.remove("laksa")) == rule
}

test "only the owner opens the menu" {
  expect broken_from(before_opening(), "owner", db => db.menu.insert("laksa", place_at(1))) == ""
  expect broken_from(
    before_opening(),
    each("ann", "family"),
    db => db.menu.insert("laksa", place_at(1)),
  ) == "only the owner opens the menu"
}

test "the menu never changes size" {
  rule = "the menu never changes size"
  expect broken_by("owner", db => db.menu.insert("prata", place_at(5))) == rule
  expect broken_by("owner", db => db.menu.remove("chendol")) == rule
}

test "only a vote changes the menu, or ends a dish's rest" {
  rule = "only a vote changes the menu"
  expect broken_by("owner", swap_laksa) == rule
  expect broken_by("owner", keep_laksa) == rule
  expect broken_by("owner", db => db.menu.put("rojak", place_at(3))) == rule
}

test "the winner has the place, and a tie keeps the incumbent" {
  rule = "the winner has the place"
  expect broken_by_close(closed(2, 1), swap_laksa) == ""
  expect broken_by_close(closed(2, 1), keep_laksa) == rule
  expect broken_by_close(closed(2, 2), keep_laksa) == ""
  expect broken_by_close(closed(2, 2), swap_laksa) == rule
  expect broken_by_close(closed(2, 2), _ => {}) == rule
}

test "a winner takes the loser's number, and gets no rest" {
  place = each(Place { number: 5, since: now }, Place { number: 1, since: now, defended_at: now })
  broken = broken_by_close(closed(2, 1), db => {
    db.menu.remove("laksa")
    db.menu.insert("popiah", copy place)
  })

  expect broken == "the winner has the place"
}

test "a dish is never renamed, nor removed once it has a record" {
  expect broken_by("owner", db => {
    _ = db.dishes.update("laksa", it => { it.name = "Pizza" })
  }) == "a dish is never renamed"

  id = each("chendol", "otah", "prata")
  expect broken_by("owner", db => db.dishes.remove(id)) == "a dish with a record is kept"
}

test "a new dish has a name of its own, which can be read" {
  expect broken_by("ann", db => propose_new(edit db, "Mee Siam")) == ""
  name = each("laksa", "LAK\u{200b}SA", "o-tah", "Prata", "\u{200b}")
  expect broken_by("ann", db => propose_new(edit db, name)) == "a new dish has a name of its own"
}

fn propose_new(edit db: State, name: DishName) {
  db.dishes.insert("new", Dish { name, listing: Listing { price: 5.00 } })
  db.challenges.insert("new", by_ann("new", "chendol"))
}

test "twins that an earlier release let in can still be found and edited" {
  var before = sample_state()
  before.dishes.insert("twin", Dish { name: "lak\u{200b}sa", listing: Listing { price: 5.00 } })
  expect before.dish_named("Laksa") is some(("laksa", _))
  expect broken_from(before, "family", db => {
    _ = db.dishes.update("twin", it => { it.listing.price = 6.00 })
  }) == ""
}

test "a proposal sets a dish that's off the menu against one that's on it, in one's own name" {
  rule = "a proposal is fair"
  expect broken_by_proposal(each("rojak", "chendol", "pizza"), "chendol") == rule
  expect broken_by_proposal("prata", "pizza") == rule
  expect broken_by_proposal("prata", "chendol", user_id: "bo") == rule
}

test "a survivor rests for thirty days, to the millisecond" {
  expect broken_by_proposal("prata", "rojak") == "a survivor rests thirty days"
  expect broken_by_proposal("prata", "chendol") == ""
}

test "a survivor can't be challenged by the change that closes its vote" {
  broken = broken_by_close(closed(1, 1), db => {
    keep_laksa(edit db)
    db.challenges.insert("new", Challenge { ..by_ann("prata", "laksa"), proposer_id: "owner" })
  })

  expect broken == "a survivor rests thirty days"
}

test "a dish is in one open challenge, on either side" {
  rule = "a dish is in one open challenge"
  expect broken_by_proposal("prata", each("laksa", "satay")) == rule
  expect broken_by_proposal(each("otah", "popiah"), "chendol") == rule
}

test "a release doesn't start on open challenges that don't fit the menu, or share a dish" {
  var db = sample_state()
  expect validity.has_valid_rows(db)
  db.challenges.insert("new", by_ann("prata", "chendol"))
  expect validity.has_valid_rows(db)

  db.dishes.insert("kaya", Dish { name: "kaya", listing: Listing { price: 5.00 } })
  db.challenges.put(
    "new",
    each(
      by_ann("prata", "kaya"),
      by_ann("rojak", "chendol"),
      by_ann("prata", "laksa"),
      by_ann("otah", "chendol"),
    ),
  )
  expect not validity.has_valid_rows(db)
}

test "a release doesn't start if a dish on the menu or in a challenge is missing" {
  var db = sample_state()
  db.dishes.remove(each("chendol", "otah", "prata"))
  expect not validity.has_valid_rows(db)
  expect broken_from(State {}, "owner", first => first.menu.insert("laksa", place_at(1)))
    == "the dishes, the menu and the challenges agree"
}

test "a release doesn't start on a ballot from off the roll, or in a vote that hasn't opened" {
  var db = with_roll()
  vote(edit db, "voting", "ann", :challenger)
  vote(edit db, "closed", "di", :incumbent)
  expect validity.has_valid_rows(db)
  vote(edit db, each("voting", "proposed", "missing"), "di", :challenger)
  expect not validity.has_valid_rows(db)
}

test "a release doesn't start on a result from before the menu was open" {
  var db = before_opening()
  expect validity.has_valid_rows(db)
  db.challenges.insert("closed", Challenge { ..by_ann("laksa", "laksa"), stage: closed(0, 1) })
  expect not validity.has_valid_rows(db)
}

test "a challenge keeps its dishes" {
  changed = each(by_ann("otah", "rojak"), by_ann("prata", "satay"), Challenge {
    ..by_ann("otah", "satay"),
    proposer_id: "bo",
  })

  expect broken_by("ann", db => db.challenges.put("proposed", changed))
    == "a challenge keeps its dishes"
}

test "each step of a challenge is taken in order, by someone who may" {
  rule = "a challenge moves in order"
  expect broken_by_opening([0, 1, 2], needed: 2) == ""
  expect broken_by_opening([0, 1, 2], needed: 2, user_id: "ann") == rule
  expect broken_by(each("ann", "owner"), db => db.challenges.remove("proposed")) == ""
  expect broken_by("family", db => db.challenges.remove("proposed")) == rule
  expect broken_by("owner", db => db.challenges.remove("voting")) == rule
  expect broken_by("owner", db => set_stage(edit db, "voting", :proposed)) == rule
  expect broken_by_close(closed(2, 1), user_id: "family", swap_laksa) == rule
}

test "a challenge doesn't skip its tasting, nor is its close backdated" {
  rule = "a challenge moves in order"
  hurried = Challenge { ..by_ann("prata", "chendol"), stage: :voting }
  expect broken_by("ann", db => db.challenges.insert("new", hurried)) == rule
  backdated = Verdict { tally: Tally { challenger: 0, incumbent: 1 }, closed_at: now - 1ms }
  expect broken_by_close(:closed(backdated), keep_laksa) == rule
}

test "only its proposer or the family move a tasting" {
  moved = Challenge { ..by_ann("otah", "satay"), tasting_on: time.date(now + 24h) }
  expect broken_by(each("ann", "family"), db => db.challenges.put("proposed", moved)) == ""
  expect broken_by("bo", db => db.challenges.put("proposed", moved)) == "a challenge moves in order"
}

test "a result is never removed or reopened" {
  rule = "a challenge moves in order"
  expect broken_by("owner", db => db.challenges.remove("closed")) == rule
  expect broken_by("owner", db => set_stage(edit db, "closed", :voting)) == rule
}

test "a ballot is its voter's own, and is cast during its vote" {
  expect broken_by("ann", db => vote(edit db, "voting", "ann", :challenger)) == ""
  expect broken_by("owner", db => vote(edit db, "voting", "ann", :challenger))
    == "a ballot is its voter's own"
  id = each("proposed", "closed", "missing")
  expect broken_by("ann", db => vote(edit db, id, "ann", :challenger))
    == "a ballot is cast during its vote"
}

test "nobody takes a ballot out, or puts in a second under another's id" {
  var before = sample_state()
  vote(edit before, "voting", "ann", :challenger)
  rule = "a ballot is its voter's own"
  expect broken_from(before, each("ann", "owner"), db => db.ballots.remove(("voting", "ann")))
    == rule
  expect broken_from(
    before,
    "ann",
    db => db.ballots.put(("voting", "bo"), Private("ann", Side.challenger)),
  ) == rule
  expect broken_from(
    before,
    "ann",
    db => db.ballots.put(("voting", "ann"), Private("bo", Side.challenger)),
  ) == rule
}

test "a result counts the incumbent's ballots, and none from another vote" {
  var before = sample_state()
  vote(edit before, "voting", "ann", :incumbent)
  vote(edit before, "closed", "bo", :incumbent)
  count = each(0, 1, 2)
  broken = broken_from(before, "owner", db => {
    set_stage(edit db, "voting", closed(0, count))
    keep_laksa(edit db)
  })

  expect broken == if count == 1 { "" } else { "a result is the count of its ballots" }
}

test "a result is the count of its ballots" {
  broken = broken_by("owner", db => {
    set_stage(edit db, "voting", closed(1, 0))
    swap_laksa(edit db)
  })

  expect broken == "a result is the count of its ballots"
}

test "a vote with no roll stays open until it has a ballot" {
  expect broken_by_close(closed(0, 0), keep_laksa)
    == "a vote is closed only with the ballots that it needs"
  expect broken_by_close(closed(0, 1), keep_laksa) == ""
  expect broken_by_close(closed(1, 0), swap_laksa) == ""
}

// ## Rolls

// Returns a change by this user, and six accounts' ids. The first four are the crew, the fifth is
// only invited, and the sixth is disabled.
fn with_crew(user_id: Str) -> (saved_state.Tx, List<Text>) {
  sim.fast_hashes()
  var tx = tx_of(user_id), ids = List<Text>()
  with Fs, Disk, FileInfo, FileControl = system.FakeDisk.new() {
    with saved_state.Store = database.open(store_options) {
      password = members.hash_password("a-password", database)
      for n in 0..6 {
        hash = if n == 4 { members.no_password() } else { copy password }
        ids.push(members.add_account(edit tx, "{n}@example.com", hash, database).id)
      }

      members.disable(edit tx, ids[5], members.allowed_by_app(), database)
    }
  }

  (tx, ids)
}

// `tasters` are positions in `with_crew`'s list.
fn broken_by_opening(
  tasters: [Int],
  needed: BallotCount,
  user_id: Str = "family",
  at: Moment = now,
) -> Text {
  (tx, ids) = with_crew(user_id)
  roll = Roll { taster_ids: Set.of(tasters.map(n => copy ids[n])), needed, opened_at: at }
  broken_in(tx, sample_state(), db => open_with(edit db, roll))
}

fn open_with(edit db: State, roll: Roll) {
  db.challenges.put("proposed", Challenge { ..by_ann("otah", "satay"), stage: :voting, roll })
}

test "a vote opens with most of the crew on its roll, and nobody else" {
  rule = "a vote opens with most of the crew on its roll"
  expect broken_by_opening([0, 1, 2, 3], needed: 3) == ""
  expect broken_by_opening([0, 1], needed: 2) == rule
  expect broken_by_opening([0, 1, 2, each(4, 5)], needed: 3) == rule
  expect broken_by("family", db => set_stage(edit db, "proposed", :voting)) == rule
}

test "a roll says truly when its vote opened, and how many ballots it needs" {
  rule = "a vote opens with most of the crew on its roll"
  expect broken_by_opening([0, 1, 2, 3], needed: each(2, 4)) == rule
  expect broken_by_opening([0, 1, 2], needed: 2, at: now - 1ms) == rule
}

fn roll_of(ids: [Text]) -> Roll {
  Roll { taster_ids: Set.of(ids), needed: 2, opened_at: now - 168h }
}

fn set_roll(edit db: State, roll: Roll?) {
  _ = db.challenges.update("voting", it => { it.roll = roll })
}

// Popiah's vote opened 168 hours ago with Ann, Bo and Cy on its roll.
fn with_roll() -> State {
  var db = sample_state()
  set_roll(edit db, roll_of(["ann", "bo", "cy"]))
  db
}

test "only those on the roll vote" {
  expect broken_from(with_roll(), "ann", db => vote(edit db, "voting", "ann", :challenger)) == ""
  user_id = each("di", "owner")
  expect broken_from(with_roll(), user_id, db => vote(edit db, "voting", user_id, :challenger))
    == "only those on the roll vote"
}

test "nobody comes off a roll, its terms never change, and a vote that has none never gets one" {
  rule = "a roll only grows, from the crew"
  roll = roll_of(["ann", "bo", "cy"])
  changed: Roll? = each(
    none,
    some(roll_of(["ann", "bo"])),
    some(Roll { ..roll, needed: 1 }),
    some(Roll { ..roll, opened_at: now }),
  )
  expect broken_from(with_roll(), "owner", db => set_roll(edit db, changed)) == rule
  expect broken_by("owner", db => set_roll(edit db, roll)) == rule
}

// `taster` is a position in `with_crew`'s list.
fn broken_by_adding(taster: Int, user_id: Str, also: fn(edit State)) -> Text {
  (tx, ids) = with_crew(user_id)
  broken_in(tx, with_roll(), db => {
    set_roll(edit db, roll_of(["ann", "bo", "cy", ids[taster]]))
    also(edit db)
  })
}

test "only an owner adds to a roll, only from the crew, and only while its vote is open" {
  rule = "a roll only grows, from the crew"
  expect broken_by_adding(0, "owner", _ => {}) == ""
  expect broken_by_adding(each(4, 5), "owner", _ => {}) == rule
  expect broken_by_adding(0, each("ann", "family"), _ => {}) == "a challenge moves in order"
  expect broken_by_adding(0, "owner", db => {
    set_stage(edit db, "voting", closed(0, 0))
    keep_laksa(edit db)
  }) == rule
}

test "nothing but its roll changes while a challenge is being voted on" {
  broken = broken_by_adding(0, "owner", db => {
    _ = db.challenges.update("voting", it => { it.pitch = "It's cheap." })
  })

  expect broken == "a challenge moves in order"
}

test "a vote with a roll is closed only with the ballots that it needs" {
  var before = with_roll()
  vote(edit before, "voting", "ann", :incumbent)
  vote(edit before, "closed", "cy", :incumbent)
  has_second = each(false, true)
  if has_second { vote(edit before, "voting", "bo", :incumbent) }
  broken = broken_from(before, "owner", db => {
    set_stage(edit db, "voting", closed(0, if has_second { 2 } else { 1 }))
    keep_laksa(edit db)
  })

  expect broken
    == if has_second { "" } else { "a vote is closed only with the ballots that it needs" }
}

fn broken_by_ending(before: State, user_id: Str = "owner", at: Moment = now) -> Text {
  broken_from(before, user_id, db => set_stage(edit db, "voting", :no_result(at)))
}

test "only a vote that's short of ballots after 168 hours is ended, and never one with no roll" {
  rule = "only a vote that's short after a week is ended"
  var before = with_roll()
  vote(edit before, "voting", "ann", :challenger)
  expect broken_by_ending(before) == ""
  vote(edit before, "voting", "bo", :challenger)
  expect broken_by_ending(before) == rule

  var early = sample_state()
  expect broken_by_ending(early) == rule
  set_roll(edit early, Roll { ..roll_of(["ann", "bo", "cy"]), opened_at: now - 168h + 1ms })
  expect broken_by_ending(early) == rule
}

test "only an owner ends a vote, which isn't backdated, leaves the menu alone, and is final" {
  rule = "a challenge moves in order"
  expect broken_by_ending(with_roll(), user_id: each("ann", "family")) == rule
  expect broken_by_ending(with_roll(), at: now - 1ms) == rule
  expect broken_from(with_roll(), "owner", db => {
    set_stage(edit db, "voting", :no_result(now))
    if each(false, true) { swap_laksa(edit db) } else { keep_laksa(edit db) }
  }) == "only a vote changes the menu"

  var ended = with_roll()
  set_stage(edit ended, "voting", :no_result(now))
  expect broken_from(ended, "owner", db => set_stage(edit db, "voting", :voting)) == rule
  expect broken_from(ended, "owner", db => db.challenges.remove("voting")) == rule
  expect broken_from(ended, "bo", db => vote(edit db, "voting", "bo", :challenger))
    == "a ballot is cast during its vote"
}

// ## Several steps in one change
// A disabling can withdraw several challenges at once, and the rules are meant to cover any other
// steps that a later mutation takes together.

type Move = close | withdraw | open_vote | vote | propose(challenger_id: Text, incumbent_id: Text)

fn all_moves() -> List<Move> {
  var moves: List<Move> = [:close, :withdraw, :open_vote, :vote]
  for challenger_id in ["prata", "otah", "popiah", "laksa"] {
    for incumbent_id in ["laksa", "satay", "rojak", "chendol", "popiah"] {
      moves.push(:propose(challenger_id, incumbent_id))
    }
  }

  moves
}

// `anns_side` is that of the only ballot so far, and so decides the vote.
fn make_move(edit db: State, move: Move, anns_side: Side, crew_ids: [Text]) {
  match move {
    :close if anns_side is :challenger => {
      set_stage(edit db, "voting", closed(1, 0))
      db.menu.remove("laksa")
      db.menu.put("popiah", Place { number: 1, since: now })
    }
    :close => {
      set_stage(edit db, "voting", closed(0, 1))
      keep_laksa(edit db)
    }
    :withdraw => db.challenges.remove("proposed")
    :open_vote => open_with(edit db, Roll { ..roll_of(crew_ids[..3]), opened_at: now })
    :vote => vote(edit db, "voting", "owner", :incumbent)
    :propose(challenger_id, incumbent_id) => db.challenges.put(
      "{challenger_id} v {incumbent_id}",
      Challenge { ..by_ann(challenger_id, incumbent_id), proposer_id: "owner" },
    )
  }
}

test "no two steps that the rules let through together do what the brief forbids" {
  (anns_side, (tx, crew_ids)) = (each(Side.challenger, Side.incumbent), with_crew("owner"))
  var before = sample_state(), allowed = 0
  vote(edit before, "voting", "ann", anns_side)
  for first in all_moves() {
    for second in all_moves() {
      var after = copy before
      for move in [first, second] { make_move(edit after, move, anns_side, crew_ids) }
      if broken_in(copy tx, before, db => { db = copy after }) != "" { continue }
      allowed += 1
      expect_no_harm(after)
    }
  }

  expect allowed > 20
}

fn expect_no_harm(db: State) {
  expect db.menu.size() == 4
  var in_challenges = Set<Text>()
  for saved in db.challenges.all().values() {
    if saved.stage is :closed(_) | :no_result(_) { continue }
    expect in_challenges.add(saved.challenger_id) and in_challenges.add(saved.incumbent_id)
    expect db.menu.has(saved.incumbent_id) and not db.menu.has(saved.challenger_id)
    expect db.menu.get(saved.incumbent_id)?.defended_at is not some(at) or now - at >= 24h * 30
  }

  if db.challenges.get("voting")?.stage is some(:closed(verdict)) {
    expect verdict.tally.challenger + verdict.tally.incumbent == db.ballots.count_under("voting")
  }
}
