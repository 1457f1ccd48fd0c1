// A challenge sets a dish that's off the menu against one that's on it.
import time
import server/store

pub type Pitch = Text where it.char_count() <= 500, "Keep your reason to 500 characters."

pub type Side = challenger | incumbent

// The votes for each side.
pub data Tally { challenger: Int, incumbent: Int }

pub fn Tally.winner(self) -> Side {
  claim (result is :challenger) == (@challenger > @incumbent)
  claim if @challenger == @incumbent { result is :incumbent }

  if @challenger > @incumbent { :challenger } else { :incumbent }
}

pub data Verdict { tally: Tally, closed_at: Moment }

// A vote that had too few ballots has `no_result`, and they're never counted.
pub type Stage = proposed | voting | closed(Verdict) | no_result(ended_at: Moment)

pub type BallotCount = Int where it >= 1

// Who tasted both dishes. `needed` is fixed as the vote opens, whoever is added later.
pub data Roll { taster_ids: Set<Text>, needed: BallotCount, opened_at: Moment }

// Returns when an owner may first end the vote with no result, if it's still short of ballots.
pub fn Roll.may_end_from(self) -> Moment { @opened_at + 24h * 7 }

// `tasting_on` is the day that's planned, until the tasting has been held. A proposal has no `roll`
// yet, and a vote that was opened before there were rolls never gets one.
pub data Challenge {
  challenger_id: Text,
  incumbent_id: Text,
  proposer_id: Text,
  pitch: Pitch,
  tasting_on: time.Date,
  stage: Stage = :proposed,
  roll: Roll? = none,
}

pub fn Challenge.is_open(self) -> Bool { @stage is :proposed | :voting }

// Both find a challenge by either of its dishes' ids. `finished` has every one that isn't open.
pub data ChallengeIndexes { open: store.Index<Text>, finished: store.Index<Text> }

pub ChallengeIndexes is store.Indexes<Text, Challenge> {
  fn add_keys(edit self, _id: Text, challenge: Challenge) {
    if challenge.is_open() {
      @open.add_unique(challenge.challenger_id)
      @open.add_unique(challenge.incumbent_id)
    } else {
      @finished.add(challenge.challenger_id)
      @finished.add(challenge.incumbent_id)
    }
  }
}
