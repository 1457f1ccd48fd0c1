// What the crew see of challenges.
import time
import server/backend { Now, User }
import ../share/singapore
import ./access { Action }
import ./account
import ./challenge { Challenge }
import ./menu { DishCard }
import ./records { VoteResult }
import ./rolls
import ./state { State }

// The reader's own part in an open vote.
pub type Part = awaited | voted | off_roll

pub type Progress = awaiting_tasting(days_away: Int) | voting(Part) | finished(VoteResult)

// The ballots that a vote with a roll needs, and from when it can be ended without them.
pub data Quorum { needed: Int, may_end_from: Moment }

pub data ChallengeCard {
  key id: Text,
  challenger: DishCard,
  incumbent: DishCard,
  proposer: Text,
  pitch: Text,
  tasting_on: time.Date,
  progress: Progress,
  quorum: Quorum?,
  allowed: List<Action>,
}

// The earliest tasting comes first.
export query all_open(user: User, db: State, now: Now) -> List<ChallengeCard> {
  cards = open_rows(db).map(((id, saved)) => card_of(db, user, id, saved, now))
  cards.sorted_by(card => card.tasting_on)
}

export query one(user: User, db: State, now: Now, id: Text) -> ChallengeCard {
  card_of(db, user, id, access.challenge_to_read(db, id), now)
}

export query count_awaiting_my_vote(user: User, db: State) -> Int {
  open_rows(db)
    .count(((id, saved)) => saved.stage is :voting and part_of(db, user, id, saved) is :awaited)
}

// Every open challenge has one dish that's on the menu.
fn open_rows(db: State) -> List<(Text, Challenge)> {
  db.menu.all().keys().filter_map(dish_id => db.open_challenge_of(dish_id))
}

fn card_of(db: State, user: User, id: Text, saved: Challenge, now: Moment) -> ChallengeCard {
  ChallengeCard {
    id,
    challenger: menu.card_of(db, saved.challenger_id, now),
    incumbent: menu.card_of(db, saved.incumbent_id, now),
    proposer: account.name_of(db, saved.proposer_id),
    pitch: saved.pitch,
    tasting_on: saved.tasting_on,
    progress: progress_of(db, user, id, saved, now),
    quorum: saved.roll.map(roll => Quorum {
      needed: roll.needed,
      may_end_from: roll.may_end_from(),
    }),
    allowed: access.allowed_actions(saved, db.ballots.count_under(id), user, now),
  }
}

fn progress_of(db: State, user: User, id: Text, saved: Challenge, now: Moment) -> Progress {
  if records.result_of(db, id, saved) is some(outcome) { return :finished(outcome) }
  if saved.stage is :voting { return :voting(part_of(db, user, id, saved)) }
  :awaiting_tasting(time.days_between(singapore.date(now), saved.tasting_on))
}

fn part_of(db: State, user: User, id: Text, saved: Challenge) -> Part {
  if not rolls.gives_a_vote(saved.roll, user.id) { return :off_roll }
  if db.ballots.has((id, user.id)) { :voted } else { :awaited }
}
