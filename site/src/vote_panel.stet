// A challenge while its vote is open.
import ../../share/quorum { missing_ballots }
import ../../share/singapore
import ../../src/challenge { Side }
import ../../src/challenges { ChallengeCard }
import ../../src/rolls { Colleague }
import ../../src/voting { Voter }
import ./add_taster { AddTaster }
import ./ballot { Ballot }
import ./finish_vote { FinishVote }
import ./turnout { turnout_text, VoterList }

pub view VotePanel(
  card: ChallengeCard,
  my_vote: Side?,
  voters: List<Voter>,
  candidates: List<Colleague>,
) {
  live missing = missing_ballots(card.quorum?.needed, voters.count(voter => voter.has_voted))

  <div class="card stack">
    if card.allowed.has(:vote) {
      <Ballot card={card} my_vote={my_vote}/>
    } else {
      <hgroup>
        <h2>"The tasters are voting"</h2>
        <p>
          "You aren't on the roll, so you have no ballot. If you tasted both dishes, "
          if card.allowed.has(:add_taster) {
            "you can add yourself."
          } else {
            "the owner can add you."
          }
        </p>
      </hgroup>
    }
    <h3>{turnout_text(voters, card.quorum)}</h3>
    <VoterList voters={voters}/>
    if card.quorum is some(quorum) and @missing > 0 {
      <p class="shortfall muted">
        "{@missing.with_noun("more ballot is", "more ballots are")} needed before it can be closed. "
        "If it's still short, the owner can end it with no result from "
        "{singapore.deadline_text(quorum.may_end_from)}."
      </p>
    }
    if card.allowed.has(:add_taster) and not candidates.is_empty() {
      <AddTaster id={card.id} candidates={candidates}/>
    }
    if card.allowed.has(:close) {
      <FinishVote card={card} voters={voters} candidates={candidates} is_short={@missing > 0}/>
    }
  </div>
}
