// Who may do what. An export's signature says whether it's for anyone, the crew or the family
// (`Staff`). For any other test of the user, it asks these functions.
import calls
import server/backend { Staff, Tx, User }
import server/members
import server/private_rows { Private }
import ../share/quorum { missing_ballots }
import ../share/singapore
import ./challenge { Challenge, Roll, Side, Stage }
import ./notes { Note }
import ./roles { Role }
import ./rolls
import ./state { State }

// ## The stall and its crew

pub fn is_family(rank: Int) -> Bool { rank >= Role.family.rank() }

pub fn is_owner(rank: Int) -> Bool { rank >= Role.owner.rank() }

// `people.reworded` gives a helper these words too.
pub const only_owner = "Only the owner can do that."

fn check_is_owner(rank: Int) {
  if not is_owner(rank) { fail calls.forbidden(only_owner) }
}

pub fn check_may_see_first_dishes(staff: Staff) { check_is_owner(staff.role) }

pub fn check_may_set_up(db: State, tx: Tx) {
  check_is_owner(tx.role)
  if db.is_open() {
    fail calls.invalid("The menu is already open. Only a vote can change it now.")
  }
}

pub fn check_may_edit_signboard(tx: Tx) { check_is_owner(tx.role) }

// The crew's size decides how long a roll must be, and any of them can be put on one. So each
// change to someone else's account needs this.
pub fn permission_to_change_crew(staff: Staff) -> members.Permission {
  claim succeeds == (staff.role >= Role.owner.rank())

  check_is_owner(staff.role)
  members.as_staff(staff)
}

// Even with that permission, the library refuses a change to one's own account.
pub fn may_change_account(staff: Staff, member_id: Str) -> Bool {
  is_owner(staff.role) and member_id != staff.id
}

// ## Challenges

pub type Action = move_tasting | withdraw | open_vote | add_taster | vote | close | end_vote

// Says why someone may not do this, or none if they may. The first row that matches wins.
table person_refusal(action: Action, is_proposer: Bool, role: Role) -> Str? {
  _                           | _    | :owner  => none
  :vote                       | _    | _       => none
  :move_tasting or :open_vote | _    | :family => none
  :move_tasting or :withdraw  | true | _       => none
  :move_tasting               | _    | _       => "Only its proposer or the family can move a tasting."
  :withdraw                   | _    | _       => "Only its proposer or the owner can withdraw a challenge."
  :open_vote                  | _    | _       => "Only the family can open a vote."
  :add_taster                 | _    | _       => "Only the owner can add someone to the roll."
  :close                      | _    | _       => "Only the owner can close a vote."
  :end_vote                   | _    | _       => "Only the owner can end a vote."
}

// Says why it's the wrong time for this, or none if it isn't.
table stage_refusal(action: Action, stage: Stage) -> Str? {
  _                                        | :closed(_)    => "The owner has already closed this vote."
  _                                        | :no_result(_) => "The owner has already ended this vote, with no result."
  :move_tasting or :withdraw or :open_vote | :proposed     => none
  :move_tasting or :withdraw or :open_vote | :voting       => "The tasting has been held, and the vote is under way."
  _                                        | :proposed     => "Voting opens after the tasting."
  _                                        | :voting       => none
}

// A list of challenges asks about every action on each, so words are only put together if they're
// sent.
type Refusal =
  | forbidden(Str)
  | invalid(Str)
  | no_ballots
  | too_few_ballots(missing: Int)
  | too_soon_to_end(until: Moment)

fn Refusal.error(self) -> calls.CallError {
  match self {
    :forbidden(reason) => calls.forbidden(reason)
    :invalid(reason) => calls.invalid(reason)
    :no_ballots => calls.invalid("Nobody has voted yet.")
    :too_few_ballots(missing) => {
      are_needed = missing.with_noun("more ballot is needed", "more ballots are needed")
      calls.invalid("Too few have voted. {are_needed}.")
    }
    :too_soon_to_end(until) =>
      calls.invalid("This vote can't be ended until {singapore.deadline_text(until)}.")
  }
}

// Says why someone can't do this now to a challenge that has `cast` ballots, or none if they can.
// The page's buttons and the mutations both go by this, so a new condition belongs here.
fn refusal(
  action: Action,
  saved: Challenge,
  cast: Size,
  user_id: Str,
  rank: Int,
  now: Moment,
) -> Refusal? {
  (is_proposer, role) = (saved.proposer_id == user_id, roles.with_rank(rank))
  if person_refusal(action, is_proposer, role) is some(reason) { return :forbidden(reason) }
  if stage_refusal(action, saved.stage) is some(reason) { return :invalid(reason) }
  match action {
    :vote if not rolls.gives_a_vote(saved.roll, user_id) =>
      :forbidden(off_roll_reason(is_proposer, role))
    :add_taster if saved.roll is none =>
      :invalid("This vote has no roll, so everyone may vote in it.")
    :close => closing_refusal(saved.roll, cast)
    :end_vote => ending_refusal(saved.roll, cast, now)
    else => none
  }
}

fn off_roll_reason(is_proposer: Bool, role: Role) -> Str {
  if person_refusal(:add_taster, is_proposer, role) is none {
    "You aren't on this vote's roll of tasters. You can add yourself."
  } else {
    "You aren't on this vote's roll of tasters. The owner can add you."
  }
}

fn closing_refusal(roll: Roll?, cast: Size) -> Refusal? {
  missing = missing_ballots(roll?.needed, cast)
  if missing == 0 { return none }
  if roll is none { :no_ballots } else { :too_few_ballots(missing) }
}

fn ending_refusal(saved_roll: Roll?, cast: Size, now: Moment) -> Refusal? {
  roll = saved_roll else return :invalid("This vote has no roll, so it can only be closed.")
  if missing_ballots(roll.needed, cast) == 0 {
    return :invalid("Enough have voted, so this vote can only be closed.")
  }

  if now < roll.may_end_from() { :too_soon_to_end(roll.may_end_from()) } else { none }
}

// The page has a button for just these. That includes a close that's only short of ballots, whose
// button the page turns off until `missing_ballots` is 0.
pub fn allowed_actions(saved: Challenge, cast: Size, user: User, now: Moment) -> List<Action> {
  Action.all.filter(action => {
    refused = refusal(action, saved, cast, user.id, user.role, now) else return true
    refused is :no_ballots | :too_few_ballots(_)
  })
}

// The whole crew may see every challenge.
pub fn challenge_to_read(db: State, id: Str) -> Challenge {
  db.challenges.get(id)
    else fail calls.not_found("That challenge isn't here. It may have been withdrawn.")
}

// Returns the challenge if the caller may do `action` to it now, and otherwise says why not.
pub fn challenge_for(db: State, tx: Tx, id: Str, action: Action) -> Challenge {
  // The rules would all hold if every call were refused. So this claims that nobody on the roll is
  // turned away from an open vote, nor the owner from closing one that has enough ballots.
  spec is_voting = db.challenges.get(id) is some(found) and found.stage is :voting
  spec is_left_off = db.challenges.get(id)?.roll?.taster_ids.has(tx.user_id) == false
  spec has_enough = db.ballots.count_under(id) >= (db.challenges.get(id)?.roll?.needed else 1)
  claim if action is :vote { succeeds == (is_voting and not is_left_off) }
  claim if action is :close {
    succeeds == (is_voting and tx.role >= Role.owner.rank() and has_enough)
  }

  saved = challenge_to_read(db, id)
  cast = db.ballots.count_under(id)
  if refusal(action, saved, cast, tx.user_id, tx.role, tx.now) is some(refused) {
    fail refused.error()
  }

  saved
}

// ## Ballots and notes

// Returns none if the ballot is someone else's.
pub fn own_vote(user: User, ballot: Private<Side>) -> Side? {
  claim (result is not none) == (ballot.owner == user.id)

  ballot.read(private_rows.read_as(user.id))
}

pub fn is_author(note: Note, user_id: Str) -> Bool { note.author_id == user_id }
