// The public record of every dish and every finished vote. It names no person.
import calls
import server/backend { Now, User }
import ./challenge { Challenge, Side, Tally, Verdict }
import ./menu { DishCard }
import ./state { State }

pub data Score { tally: Tally, winner: Side }

// `score` is none if the vote had no result.
pub data VoteResult {
  key challenge_id: Text,
  challenger: Text,
  incumbent: Text,
  score: Score?,
  finished_at: Moment,
}

pub data DishRecord { card: DishCard, results: List<VoteResult> }

// Those on the menu come first, in its order.
export query all_dishes(_user: User?, db: State, now: Now) -> List<DishCard> by anyone {
  // The owner's list of first dishes isn't public until the menu is open.
  if not db.is_open() { return [] }
  cards = db.dishes.all().keys().map(id => menu.card_of(db, id, now))
  cards.sorted_by(card => (card.number is none, card.number else 0))
}

export query of_dish(_user: User?, db: State, now: Now, id: Text) -> DishRecord by anyone {
  if not db.is_in_use(id) { fail calls.not_found("The stall has no such dish.") }
  DishRecord {
    card: menu.card_of(db, id, now),
    results: results_of(db, db.challenges.all_with_key(it => it.finished, id).to_list()),
  }
}

const recent_count = 10

export query recent_results(_user: User?, db: State) -> List<VoteResult> by anyone {
  var results = results_of(db, db.challenges.all().to_list())
  results.truncate(recent_count)
  results
}

// Leaves out the challenges that are open, and puts the last to finish first.
fn results_of(db: State, rows: [(Text, Challenge)]) -> List<VoteResult> {
  results = rows.filter_map(((id, saved)) => result_of(db, id, saved))
  results.sorted_by(it => it.finished_at).reversed()
}

pub fn result_of(db: State, challenge_id: Str, saved: Challenge) -> VoteResult? {
  (score, finished_at): (Score?, Moment) = match saved.stage {
    :closed(Verdict { tally, closed_at }) =>
      (some(Score { tally, winner: tally.winner() }), closed_at)
    :no_result(ended_at) => (none, ended_at)
    :proposed | :voting => return none
  }

  VoteResult {
    challenge_id,
    challenger: db.dish(saved.challenger_id).name,
    incumbent: db.dish(saved.incumbent_id).name,
    score,
    finished_at,
  }
}
