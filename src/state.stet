// What the server saves, and the rules that it follows. Rows are held in memory, and each change is
// synced to a log on disk before the reply is sent.
import server/members
import server/private_rows { Private }
import server/saved_state
import server/store
import ./ballot_rules
import ./challenge { Challenge, ChallengeIndexes, Side }
import ./challenge_rules
import ./dish { Dish, DishIndexes }
import ./menu_rules
import ./name_rules
import ./naming
import ./note_rules
import ./notes { Note, NoteIndexes }
import ./place { Place }
import ./roles { Role }
import ./roll_rules
import ./signboard { Signboard }
import ./validity

// A form shows the message that follows each `where`.
pub type UserName = Text
  where not it.is_blank() and it.char_count() <= 100, "Enter a name of up to 100 characters."

pub data NameIndexes { key: store.Index<Text> }

// This isn't a unique index, since the server has to start on namesakes from an earlier release.
pub NameIndexes is store.Indexes<Text, UserName> {
  fn add_keys(edit self, _id: Text, name: UserName) { @key.add(naming.name_key(name)) }
}

// The signboard is sent whole to visitors, so anything private about the stall goes beside it.
pub data Stall { signboard: Signboard = Signboard {} }

pub type State {
  pub stall: Stall = Stall {},

  // By user id. Show these to others, and not email addresses.
  pub names: store.Table<Text, UserName, store.InMemory, NameIndexes> = store.Table(),
  pub dishes: store.Table<Text, Dish, store.InMemory, DishIndexes> = store.Table(),  // by id
  pub menu: store.Table<Text, Place> = store.Table(),                                // by dish id
  pub challenges: store.Table<Text, Challenge, store.InMemory, ChallengeIndexes> = store.Table(),

  // By challenge id and voter id. So the crew can be told who has voted, but not how.
  pub ballots: store.Table<(Text, Text), Private<Side>> = store.Table(),

  // By challenge id and note id.
  pub notes: store.Table<(Text, Text), Note, store.InMemory, NoteIndexes> = store.Table(),
}

pub State is store.Tables

// The menu is empty until the owner opens it, with all of its first dishes at once.
pub fn State.is_open(self) -> Bool {
  // The rules and the mutations both call this, so only this claim would notice a slip in it.
  claim result == (@menu.size() != 0)

  @menu.size() > 0
}

pub fn State.count_named(self, name: Str) -> Int {
  @names.count_by(it => it.key, naming.name_key(name))
}

// This is for an id that another row holds. The rules keep such a dish from being removed.
pub fn State.dish(self, id: Str) -> Dish {
  @dishes.get(id) else panic("a dish that's in use is kept")
}

// Returns the dish with its id.
pub fn State.dish_named(self, name: Str) -> (Text, Dish)? {
  copy @dishes.all_with_key(it => it.name, naming.name_key(name)).to_list().first()
}

// Returns the challenge with its id.
pub fn State.open_challenge_of(self, dish_id: Str) -> (Text, Challenge)? {
  // Rules and claims call this too, so this says what it finds without the index.
  claim if result is some((id, open)) {
    @challenges.row(id) == open and is_open_with(open, dish_id)
  }

  claim every id: Text {
    if @challenges.row(id) is some(saved) and is_open_with(saved, dish_id) { result?.0 == id }
  }

  @challenges.find(it => it.open, dish_id)
}

spec fn is_open_with(saved: Challenge, dish_id: Str) -> Bool {
  saved.stage is :proposed | :voting
    and (saved.challenger_id == dish_id or saved.incumbent_id == dish_id)
}

pub fn State.ballots_in(self, challenge_id: Str) -> List<Private<Side>> {
  // The count and its recount both call this, so only these claims would notice a slip in it.
  claim result.size == @ballots.count_under(challenge_id)
  claim every voter_id: Text {
    if @ballots.row((challenge_id, voter_id)) is some(ballot) { result.has(ballot) }
  }

  claim every ballot in result {
    any key, row in @ballots.contents() { key.0 == challenge_id and row == ballot }
  }

  @ballots.all().under(challenge_id).values()
}

pub spec fn State.names_dish(self, dish_id: Str) -> Bool {
  @menu.has(dish_id) or any id: Text {
    @challenges.row(id) is some(saved)
      and (saved.challenger_id == dish_id or saved.incumbent_id == dish_id)
  }
}

pub fn State.is_in_use(self, dish_id: Str) -> Bool {
  claim result == @names_dish(dish_id)

  @menu.has(dish_id)
    or @challenges.count_by(it => it.open, dish_id) > 0
    or @challenges.count_by(it => it.finished, dish_id) > 0
}

pub fn State.remove_dish_if_unused(edit self, id: Str) {
  if not @is_in_use(id) { @dishes.remove(id) }
}

pub const database = saved_state.Database<State>.new()

// Users sign in with an email address that they've shown is theirs. Their session is in a cookie.
pub const store_options: saved_state.Options = saved_state.Options {
  members: members.Options {
    token_transport: :cookie,
    names: :confirmed_emails,
    // Owners can demote or disable each other, so that one who leaves can be removed.
    top_role: Role.owner.rank(),
  },
}

pub State is saved_state.Stored {
  keeps_members = true
  keeps_jobs = true
  staff_role = Role.family.rank()  // The lowest rank for an export that takes `Staff`.

  // This runs after every change, whichever mutation, job or sign-up made it. If a rule is broken,
  // nothing is saved. Each is also proved of every mutation, including any that's added later, and
  // state.tests breaks each on purpose.
  fn rules(before: State, after: State, edit tx: saved_state.Tx) {
    // A new table won't compile until it's listed here. Give it a rule, or write `name: _`.
    State { stall: _, names, dishes: _, menu: _, challenges: _, ballots: _, notes: _ } = after

    only_own_name = names.all_changes(before.names, (member_id, _, _) => member_id == tx.user_id)
    may_name = only_own_name or tx.role >= Role.owner.rank()
    kept_may_name = tx.keeps_rule("only the owner can set someone else's name", may_name)
    proved require kept_may_name

    own_names = name_rules.tell_people_apart(before, after)
    kept_own_names = tx.keeps_rule("a person has a name of their own", own_names)
    proved require kept_own_names

    may_edit_sign = after.stall.signboard == before.stall.signboard or tx.role >= Role.owner.rank()
    kept_may_edit_sign = tx.keeps_rule("only the owner edits the signboard", may_edit_sign)
    proved require kept_may_edit_sign

    own_notes = note_rules.are_signed_truly(before, after, tx.user_id)
    kept_own_notes = tx.keeps_rule("nobody signs a note with another's name", own_notes)
    proved require kept_own_notes

    by_author = note_rules.are_removed_by_author(before, after, tx.user_id)
    kept_by_author = tx.keeps_rule("only its author removes a note", by_author)
    proved require kept_by_author

    few_notes = note_rules.are_few(before, after)
    kept_few_notes = tx.keeps_rule("nobody buries a challenge under notes", few_notes)
    proved require kept_few_notes

    first_list = menu_rules.is_set_up_by_owner(before, after, tx.role)
    tx.guard_rule("only the owner lists the first dishes", first_list)  // This is proved below.

    opening = menu_rules.is_opened_by_owner(before, after, tx.role)
    kept_opening = tx.keeps_rule("only the owner opens the menu", opening)
    proved require kept_opening

    same_size = menu_rules.keeps_size(before, after)
    kept_same_size = tx.keeps_rule("the menu never changes size", same_size)
    proved require kept_same_size

    only_by_vote = menu_rules.changes_only_by_vote(before, after)
    kept_only_by_vote = tx.keeps_rule("only a vote changes the menu", only_by_vote)
    proved require kept_only_by_vote

    winner_placed = menu_rules.follows_verdicts(before, after, tx.now)
    kept_winner_placed = tx.keeps_rule("the winner has the place", winner_placed)
    proved require kept_winner_placed

    same_names = menu_rules.keeps_names(before, after)
    kept_same_names = tx.keeps_rule("a dish is never renamed", same_names)
    proved require kept_same_names

    no_twin = menu_rules.adds_no_twin(before, after)
    kept_no_twin = tx.keeps_rule("a new dish has a name of its own", no_twin)
    proved require kept_no_twin

    listings = menu_rules.are_listed_by_family(before, after, tx.role)
    kept_listings = tx.keeps_rule("only the family edit a listing", listings)
    proved require kept_listings

    records = menu_rules.keeps_dishes_in_use(before, after)
    kept_records = tx.keeps_rule("a dish with a record is kept", records)
    proved require kept_records

    fair_proposals = challenge_rules.are_proposed_fairly(before, after, tx.user_id)
    kept_fair_proposals = tx.keeps_rule("a proposal is fair", fair_proposals)
    proved require kept_fair_proposals

    rest = challenge_rules.let_survivors_rest(before, after, tx.now)
    kept_rest = tx.keeps_rule("a survivor rests thirty days", rest)
    proved require kept_rest

    one_at_a_time = challenge_rules.share_no_dish(before, after)
    kept_one_at_a_time = tx.keeps_rule("a dish is in one open challenge", one_at_a_time)
    proved require kept_one_at_a_time

    same_dishes = challenge_rules.keep_their_dishes(before, after)
    kept_same_dishes = tx.keeps_rule("a challenge keeps its dishes", same_dishes)
    proved require kept_same_dishes

    fair_rolls = roll_rules.are_drawn_fairly(before, after, tx.members, tx.now)
    kept_fair_rolls = tx.keeps_rule("a vote opens with most of the crew on its roll", fair_rolls)
    proved require kept_fair_rolls

    growing_rolls = roll_rules.only_grow(before, after, tx.members)
    kept_growing_rolls = tx.keeps_rule("a roll only grows, from the crew", growing_rolls)
    proved require kept_growing_rolls

    in_order = challenge_rules.move_in_order(before, after, tx.user_id, tx.role, tx.now)
    kept_in_order = tx.keeps_rule("a challenge moves in order", in_order)
    proved require kept_in_order

    own_ballots = ballot_rules.are_own(before, after, tx.user_id)
    kept_own_ballots = tx.keeps_rule("a ballot is its voter's own", own_ballots)
    proved require kept_own_ballots

    in_time = ballot_rules.are_in_time(before, after)
    kept_in_time = tx.keeps_rule("a ballot is cast during its vote", in_time)
    proved require kept_in_time

    by_tasters = ballot_rules.are_from_tasters(before, after)
    kept_by_tasters = tx.keeps_rule("only those on the roll vote", by_tasters)
    proved require kept_by_tasters

    true_count = ballot_rules.decide_verdicts(before, after)
    kept_true_count = tx.keeps_rule("a result is the count of its ballots", true_count)
    proved require kept_true_count

    enough = ballot_rules.are_enough_to_close(before, after)
    kept_enough = tx.keeps_rule("a vote is closed only with the ballots that it needs", enough)
    proved require kept_enough

    short_week = ballot_rules.are_short_to_end(before, after, tx.now)
    kept_short_week = tx.keeps_rule("only a vote that's short after a week is ended", short_week)
    proved require kept_short_week

    // Every mutation keeps the rows valid. Only tests, which break rules on purpose, skip proofs.
    if not tx.skips_proof {
      proved require if validity.is_valid(before) { validity.is_valid(after) }
      proved require if validity.is_valid(before) { first_list }
    }
  }

  // A release starts as if by a change from an empty State, and is refused if this is false.
  fn invariants(before: State, after: State, edit checks: saved_state.Checks) {
    starts_valid = before.dishes.size() > 0 or validity.has_valid_rows(after)
    checks.guard_rule("the dishes, the menu and the challenges agree", starts_valid)

    // `have_passed` implies `starts_valid`, but the prover doesn't find that by itself.
    proved require if validity.is_valid(before) and starts_valid and checks.have_passed() {
      validity.is_valid(after)
    }
  }
}
