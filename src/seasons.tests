// Plays generated seasons against the server and against a plain model. After each step they must
// agree on what was refused, and on the menu, the records, the scores and each person's ballots.
import calls { CallErrorKind, Edit, ExportCall }
import time
import server/scenarios { TestClient, anonymous, kill, start, wait }
import ../share/singapore
import ./challenge { Side }
import ./challenges
import ./dish { Listing, Price }
import ./helpers { day, id_of, invited, joined, open_stall, plain_listing, signed_in }
import ./main { play }
import ./menu { DishCard }
import ./people
import ./proposals
import ./records { Score, VoteResult }
import ./rolls
import ./voting

// Mei is family, and Ann and Bo are helpers.
type Person = owner | mei | ann | bo

// With few dishes, steps often collide. The first three start on the menu.
type Number = Int where 0 <= it <= 5

// Counts back from the latest challenge, whether that's open, closed or withdrawn.
type Pick = Int where 0 <= it <= 2

table Pause     | days: Int {
  one_day       | 1
  six_days      | 6
  fortnight     | 14
  almost_thirty | 29
}

// Who is ticked as a vote opens. Someone may be named twice.
type Roll = List<Person> where it.size <= 5

const everyone: Roll = [:owner, :mei, :ann, :bo]

type Step =
  | propose(Person, challenger: Number, incumbent: Number)
  | withdraw(Person, Pick)
  | open_vote(Person, Pick, Roll)
  | add_taster(Person, Pick, taster: Person)
  | cast(Person, Pick, Side)
  | close(Person, Pick)
  | end_vote(Person, Pick)
  | set_price(Person, Number, Price)
  | pause(Pause)
  | restart
  | disable_or_enable_bo(Person)

// Any step is likely to be refused. So each turn also moves some challenge on, by steps that work.
pub data Turn { step: Step, voter: Person, side: Side, dish: Number, absent: Person? }

test "the server agrees with a plain model over a season" (turns: [Turn; 24]) with scenarios {
  set_time_limit(5m)
  play_season(turns, season => season.compare())
}

pub fn play_season(turns: [Turn], after_each: fn(Season)) {
  play(() => {
    var season = Season.begin()
    for turn in turns {
      for step in season.model.steps_forward(turn) + [turn.step] { season.take_step(step) }
      after_each(season)
    }
  })
}

test "the server agrees with the model over a season that has every turn of fortune"
    with scenarios {
  steps: List<Step> = [
    // Two votes are open together, and Ann changes her mind after a restart.
    :propose(:ann, 3, 0), :propose(:bo, 4, 1), :open_vote(:mei, 1, everyone), :close(:owner, 1),
    :open_vote(:owner, 0, [:mei, :ann, :bo]), :cast(:ann, 1, :incumbent),
    :cast(:bo, 1, :challenger), :cast(:bo, 0, :challenger), :close(:owner, 0),
    :cast(:owner, 0, :challenger), :cast(:mei, 0, :incumbent), :restart,
    :cast(:ann, 1, :challenger), :close(:owner, 1), :cast(:mei, 1, :incumbent),
    :disable_or_enable_bo(:mei), :disable_or_enable_bo(:owner), :disable_or_enable_bo(:mei),
    :cast(:bo, 1, :incumbent), :set_price(:mei, 3, 7.50), :close(:mei, 0), :close(:owner, 0),
    :pause(:one_day), :close(:owner, 1), :cast(:ann, 1, :incumbent),
    // Dish 1 rests until the day, and then falls to dish 0, which has just lost its own place. Bo
    // can't be on that roll until he's enabled.
    :pause(:fortnight), :pause(:fortnight), :propose(:ann, 0, 1), :pause(:one_day),
    :propose(:ann, 0, 1), :open_vote(:mei, 0, everyone), :open_vote(:mei, 0, [:ann, :ann]),
    :open_vote(:mei, 0, [:owner, :ann]), :add_taster(:owner, 0, :bo), :disable_or_enable_bo(:owner),
    :add_taster(:mei, 0, :bo), :add_taster(:owner, 0, :bo), :cast(:owner, 0, :challenger),
    :cast(:bo, 0, :challenger), :close(:owner, 0),
    // It comes straight back, with its defense and no rest. A withdrawn dish is forgotten.
    :propose(:mei, 1, 3), :open_vote(:mei, 0, [:mei, :ann, :bo]), :cast(:mei, 0, :challenger),
    :cast(:ann, 0, :challenger), :close(:owner, 0),
    :propose(:ann, 5, 1), :withdraw(:mei, 0), :withdraw(:ann, 0), :open_vote(:mei, 0, everyone),
    // Too few vote on its second try. It's then remembered, even though its third is withdrawn.
    :propose(:ann, 5, 1), :end_vote(:owner, 0), :open_vote(:mei, 0, everyone),
    :cast(:ann, 0, :challenger), :cast(:bo, 0, :challenger), :pause(:six_days),
    :end_vote(:owner, 0), :pause(:one_day), :end_vote(:mei, 0), :end_vote(:owner, 0),
    :cast(:mei, 0, :challenger), :add_taster(:owner, 0, :mei), :close(:owner, 0),
    :propose(:bo, 5, 1), :withdraw(:bo, 0),
    // Bo leaves. His comeback goes with him, but not his open vote, nor Ann's proposal.
    :propose(:bo, 3, 0), :open_vote(:mei, 0, everyone), :propose(:ann, 4, 2), :propose(:bo, 5, 1),
    :disable_or_enable_bo(:owner), :withdraw(:owner, 0), :disable_or_enable_bo(:owner),
  ]

  play(() => {
    var season = Season.begin()
    for step in steps {
      season.take_step(step)
      season.compare()
    }

    expect season.model.on_menu == [1, 0, 2]
    expect season.model.results_of(none) == [
      "5 v 1: no result",
      "1 v 3: 2-0 challenger",
      "0 v 1: 2-0 challenger",
      "3 v 0: 2-1 challenger",
      "4 v 1: 1-1 incumbent",
    ]
  })
}

// A generated season is too short to fill the list of the latest ten.
test "the server agrees with the model after twelve results" with scenarios {
  play(() => {
    var season = Season.begin()
    for _ in 0..6 {
      for proposal in [Step.propose(:ann, 3, 0), :propose(:bo, 0, 3)] {
        for step in [
          proposal,
          :open_vote(:mei, 0, [:mei, :ann, :bo]),
          :cast(:ann, 0, :challenger),
          :cast(:bo, 0, :challenger),
          :close(:owner, 0),
        ] {
          season.take_step(step)
        }
      }
    }

    expect season.model.decided.size == 12
    season.compare()
  })
}

// ## The model
// It's written from NOTES.md, and calls none of the server's code. Its time is in whole days.

type Phase = proposed | voting | closed | no_result | withdrawn

data Contest {
  challenger: Int,
  incumbent: Int,
  proposer: Person,
  phase: Phase = :proposed,
  roll: Set<Person> = Set(),
  opened_on: Int = 0,
  first_size: Int = 0,  // that of the roll as the vote opened
  ballots: Map<Person, Side> = Map(),
}

fn Contest.is_open(self) -> Bool { @phase is :proposed | :voting }
fn Contest.has_dish(self, dish: Int) -> Bool { @challenger == dish or @incumbent == dish }
fn Contest.votes(self, side: Side) -> Int { @ballots.count((_, chosen) => chosen == side) }
fn Contest.has_enough(self) -> Bool { 2 * @ballots.size > @first_size }
fn Contest.is_upset(self) -> Bool { @votes(:challenger) > @votes(:incumbent) }

data Model {
  on_menu: List<Int> = [0, 1, 2],
  contests: List<Contest> = [],
  decided: List<Contest> = [],      // in the order that they finished
  prices: Map<Int, Price> = Map(),  // if they've been changed
  since: List<Int> = [0, 0, 0, 0, 0, 0],
  safe_before: List<Int> = [0, 0, 0, 0, 0, 0],
  today: Int = 0,
  is_bo_disabled: Bool = false,
}

// Returns why the step is refused, or else takes it.
fn Model.apply(edit self, step: Step) -> CallErrorKind? {
  if actor(step) == :bo and @is_bo_disabled { return :signed_out }
  match step {
    :propose(proposer, challenger, incumbent) => {
      if @on_menu.has(challenger) or @open_contest(challenger) is not none { return :invalid }
      if not @can_be_challenged(incumbent) { return :invalid }
      if not @is_known(challenger) { _ = @prices.swap_remove(challenger) }
      @contests.push(Contest { challenger, incumbent, proposer })
    }
    :withdraw(person, pick) => {
      at = @find(pick) else return :not_found
      if person != :owner and person != @contests[at].proposer { return :forbidden }
      if @contests[at].phase != :proposed { return :invalid }
      @contests[at].phase = :withdrawn
    }
    :open_vote(person, pick, ticked) => {
      at = @find(pick) else return :not_found
      if person is :ann | :bo { return :forbidden }
      if @contests[at].phase != :proposed { return :invalid }
      roll = Set.of(ticked)
      if ticked.any(it => not @crew().has(it)) or 2 * roll.size <= @crew().size { return :invalid }
      @contests[at].phase = :voting
      @contests[at].opened_on = @today
      @contests[at].first_size = roll.size
      @contests[at].roll = roll
    }
    :add_taster(person, pick, taster) => {
      at = @find(pick) else return :not_found
      if person != :owner { return :forbidden }
      if @contests[at].phase != :voting or not @crew().has(taster) { return :invalid }
      @contests[at].roll.add(taster)
    }
    :cast(person, pick, side) => {
      at = @find(pick) else return :not_found
      if @contests[at].phase != :voting { return :invalid }
      if not @contests[at].roll.has(person) { return :forbidden }
      @contests[at].ballots[person] = side
    }
    :close(person, pick) => {
      at = @find(pick) else return :not_found
      if person != :owner { return :forbidden }
      if @contests[at].phase != :voting or not @contests[at].has_enough() { return :invalid }
      @contests[at].phase = :closed
      @decide(copy @contests[at])
    }
    :end_vote(person, pick) => {
      at = @find(pick) else return :not_found
      if person != :owner { return :forbidden }
      if not @can_be_ended(@contests[at]) { return :invalid }
      @contests[at].phase = :no_result
      @decided.push(copy @contests[at])
    }
    :set_price(person, dish, price) => {
      if person is :ann | :bo { return :forbidden }
      if not @is_known(dish) { return :not_found }
      @prices[dish] = price
    }
    :pause(pause) => @today += pause.days
    :restart => {}
    :disable_or_enable_bo(person) => {
      if person != :owner { return :forbidden }
      @is_bo_disabled = not @is_bo_disabled
      for edit contest in @contests {
        if @is_bo_disabled and contest.proposer == :bo and contest.phase == :proposed {
          contest.phase = :withdrawn
        }
      }
    }
  }

  none
}

fn Model.decide(edit self, take contest: Contest) {
  if contest.is_upset() {
    @on_menu =
      @on_menu.map(dish => if dish == contest.incumbent { contest.challenger } else { dish })
    @since[contest.challenger] = @today
  } else {
    @safe_before[contest.incumbent] = @today + 30
  }

  @decided.push(contest)
}

fn actor(step: Step) -> Person {
  match step {
    :propose(person, _, _) | :withdraw(person, _) | :open_vote(person, _, _) => person
    :cast(person, _, _) | :close(person, _) | :set_price(person, _, _) => person
    :add_taster(person, _, _) | :end_vote(person, _) | :disable_or_enable_bo(person) => person
    :pause(_) | :restart => :owner
  }
}

fn Model.crew(self) -> List<Person> { Person.all.filter(it => it != :bo or not @is_bo_disabled) }

fn Model.find(self, pick: Int) -> Int? {
  at = @contests.size - 1 - pick
  if at >= 0 and @contests[at].phase != :withdrawn { at } else { none }
}

fn Model.open_contest(self, dish: Int) -> Contest? {
  copy @contests.first_where(it => it.is_open() and it.has_dish(dish))
}

fn Model.can_be_challenged(self, dish: Int) -> Bool {
  @on_menu.has(dish) and @today >= @safe_before[dish] and @open_contest(dish) is none
}

fn Model.can_be_ended(self, contest: Contest) -> Bool {
  contest.phase is :voting and not contest.has_enough() and @today >= contest.opened_on + 7
}

fn Model.is_known(self, dish: Int) -> Bool {
  dish < 3 or @contests.any(it => it.phase != :withdrawn and it.has_dish(dish))
}

fn Model.standing(self, dish: Int) -> Text {
  if @open_contest(dish) is some(it) {
    return if it.incumbent == dish {
      "challenged by {it.challenger}"
    } else {
      "challenging {it.incumbent}"
    }
  }

  if not @on_menu.has(dish) { return "off the menu" }
  if @can_be_challenged(dish) { "open" } else { "safe until {date_of(@safe_before[dish])}" }
}

fn Model.card(self, dish: Int) -> Text {
  place = if @on_menu.find(dish) is some(at) {
    "number {at + 1} since {date_of(@since[dish])}"
  } else {
    ""
  }

  defenses =
    @decided.count(it => it.phase is :closed and it.incumbent == dish and not it.is_upset())
  "{dish}, ${@prices.get(dish) else 5.00}, {defenses} defenses, {@standing(dish)}, {place}"
}

// The latest comes first. With no dish, it lists them all.
fn Model.results_of(self, dish: Int?) -> List<Text> {
  @decided.reversed().filter(it => dish is not some(wanted) or it.has_dish(wanted)).map(it => {
    if it.phase is :no_result { return "{it.challenger} v {it.incumbent}: no result" }
    winner = if it.is_upset() { "challenger" } else { "incumbent" }
    "{it.challenger} v {it.incumbent}: {it.votes(:challenger)}-{it.votes(:incumbent)} {winner}"
  })
}

fn date_of(days: Int) -> time.Date {
  day("2027-03-01").plus_days(days) else panic("that's in range")
}

// Returns steps that propose a dish, or take one of the latest challenges a stage further.
fn Model.steps_forward(self, turn: Turn) -> List<Step> {
  pick = turn.dish % 2
  at = @find(pick) else return [@some_proposal(turn)]
  contest = @contests[at]
  vote = Step.cast(turn.voter, pick, turn.side)
  match contest.phase {
    :proposed => [:open_vote(:mei, pick, @some_roll(turn)), vote]
    :voting if turn.dish < 2 => [:add_taster(:owner, pick, turn.voter), vote]
    :voting if turn.dish == 2 => [:pause(:fortnight), :end_vote(:owner, pick)]
    :voting => [
      vote,
      :cast(:ann, pick, :challenger),
      :cast(:mei, pick, :incumbent),
      :close(:owner, pick),
    ]
    :closed | :no_result | :withdrawn => [@some_proposal(turn)]
  }
}

// This is the whole crew, or all but one of them.
fn Model.some_roll(self, turn: Turn) -> Roll {
  Roll.of(@crew().filter(it => it != turn.absent)) else panic("there are only four")
}

fn Model.some_proposal(self, turn: Turn) -> Step {
  dishes = [0, 1, 2, 3, 4, 5].map(n => Number.of((n + turn.dish) % 6) else panic("it's under 6"))
  challenger = dishes.first_where(it => not @on_menu.has(it) and @open_contest(it) is none)
  incumbent = dishes.first_where(it => @can_be_challenged(it))
  match (challenger, incumbent) {
    (some(one), some(other)) => :propose(turn.voter, one, other)
    else => :pause(:fortnight)
  }
}

// ## The server

pub data Season {
  crew: List<TestClient>,
  crew_ids: List<Text>,
  ids: List<Text> = [],
  model: Model = Model {},
}

fn Season.begin() -> Season {
  owner = open_stall(names: ["0", "1", "2"])
  crew = [copy owner, invited("mei", :family).0, joined("ann"), joined("bo")]
  Season { crew, crew_ids: Person.all.map(person => id_of(owner, person.name)) }
}

fn Season.take_step(edit self, step: Step) {
  refusal = @send(step)
  expect refusal == @model.apply(step)
  if step is :pause(_) | :disable_or_enable_bo(_) {
    for person in @model.crew() { @crew[Int(person)] = signed_in(person.name) }
  }
}

// Returns why the server refused the step, if it did.
fn Season.send(edit self, step: Step) -> CallErrorKind? {
  client = copy @crew[Int(actor(step))]
  {
    match step {
      :propose(_, challenger, incumbent) => @ids.push(client.send(@proposal(challenger, incumbent)))
      :withdraw(_, pick) => client.send(Server.proposals.withdraw(@id_of(pick)))
      :open_vote(_, pick, ticked) => client.send(
        Server.voting.open_vote(@id_of(pick), ticked.map(it => copy @crew_ids[Int(it)]))
      )
      :add_taster(_, pick, taster) =>
        client.send(Server.rolls.add(@id_of(pick), @crew_ids[Int(taster)]))
      :cast(_, pick, side) => client.send(Server.voting.cast(@id_of(pick), side))
      :close(_, pick) => client.send(Server.voting.close(@id_of(pick)))
      :end_vote(_, pick) => client.send(Server.voting.end_vote(@id_of(pick)))
      :set_price(_, dish, price) => {
        card = card_named(dish)
        change = Edit.of(card?.listing else plain_listing, Listing { price })
        _ = client.send(Server.menu.update_listing(card?.id else "missing", change))
      }
      :pause(pause) => wait(24h * pause.days, jumps: 2)
      :restart => {
        kill()
        start([])
      }
      :disable_or_enable_bo(_) => client.send(
        Server.people.set_disabled(@crew_ids[Int(Person.bo)], not @model.is_bo_disabled)
      )
    }
  } catch e {
    return e.kind
  }

  none
}

fn Season.id_of(self, pick: Int) -> Text { @ids.get(@ids.size - 1 - pick) else "missing" }

fn Season.proposal(self, challenger: Int, incumbent: Int) -> ExportCall<Text> {
  (against, tasting_on) = (card_named(incumbent)?.id else "missing", date_of(@model.today + 1))
  if card_named(challenger) is some(known) {
    Server.proposals.comeback(against, known.id, "", tasting_on)
  } else {
    Server.proposals.new_dish(against, "{challenger}", plain_listing, "", tasting_on)
  }
}

fn card_named(dish: Int) -> DishCard? {
  copy anonymous().send(Server.records.all_dishes()).first_where(card => card.name == "{dish}")
}

fn Season.compare(self) {
  (visitor, model) = (anonymous(), @model)
  expect visitor.send(Server.menu.items()).map(card_text) == model.on_menu.map(it => model.card(it))
  cards = visitor.send(Server.records.all_dishes())
  known = [0, 1, 2, 3, 4, 5].filter(dish => model.is_known(dish))
  expect cards.map(card_text).sorted() == known.map(dish => model.card(dish))
  for card in cards {
    record = visitor.send(Server.records.of_dish(card.id))
    expect record.results.map(result_text) == model.results_of(card.name.to_int())
  }

  results = model.results_of(none)
  expect visitor.send(Server.records.recent_results()).map(result_text)
    == results[..min(10, results.size)]
  @compare_votes()
  expect @crew[0].send(Server.proposals.untasted_by(@crew_ids[Int(Person.bo)]))
      .map(it => "{it.challenger} v {it.incumbent}")
    == model.contests
      .filter(it => it.proposer == :bo and it.phase == :proposed)
      .map(it => "{it.challenger} v {it.incumbent}")
}

fn Season.compare_votes(self) {
  open = @crew[0].send(Server.challenges.all_open())
  expect open.size == @model.contests.count(it => it.is_open())
  for at, contest in @model.contests {
    if not contest.is_open() { continue }
    card = open.first_where(it => it.id == @ids[at]) else panic("an open challenge isn't listed")
    expect (card.progress is :voting(_)) == (contest.phase is :voting)
    expect card.proposer.lower_ascii() == contest.proposer.name
    if contest.phase is :voting {
      expect card.quorum?.needed == contest.first_size / 2 + 1
      expect card.allowed.has(:end_vote) == @model.can_be_ended(contest)
      @compare_roll(card.id, contest)
    }

    for person in @model.crew() {
      expect @crew[Int(person)].send(Server.voting.my_vote(card.id)) == contest.ballots.get(person)
    }
  }

  for person in @model.crew() {
    awaited = @model.contests.count(
      it => it.phase is :voting and it.roll.has(person) and not it.ballots.has(person)
    )
    expect @crew[Int(person)].send(Server.challenges.count_awaiting_my_vote()) == awaited
  }
}

fn Season.compare_roll(self, id: Str, contest: Contest) {
  voters = @crew[0].send(Server.voting.voters(id))
  expect voters.map(it => "{it.name.lower_ascii()} {it.has_voted}")
    == Person.all
      .filter(it => contest.roll.has(it))
      .map(it => "{it.name} {contest.ballots.has(it)}")
  expect @crew[0].send(Server.rolls.left_off(id)).map(it => it.name.lower_ascii())
    == @model.crew().filter(it => not contest.roll.has(it)).map(it => Text(it.name))
}

fn card_text(card: DishCard) -> Text {
  standing: Text = match card.standing {
    :open_to_challenge => "open"
    :safe_until(until) => "safe until {singapore.date(until)}"
    :challenged(rival) => "challenged by {rival.name}"
    :challenging(rival) => "challenging {rival.name}"
    :off_menu => "off the menu"
  }

  place = if (card.number, card.since) is (some(number), some(since)) {
    "number {number} since {since}"
  } else {
    ""
  }

  "{card.name}, ${card.listing.price}, {card.defenses} defenses, {standing}, {place}"
}

fn result_text(it: VoteResult) -> Text {
  Score { tally, winner } = it.score else return "{it.challenger} v {it.incumbent}: no result"
  "{it.challenger} v {it.incumbent}: {tally.challenger}-{tally.incumbent} {winner.name}"
}
