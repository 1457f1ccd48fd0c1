// A challenge once its vote is closed, or has been ended with no result.
import ../../share/singapore
import ../../src/challenges { Quorum }
import ../../src/records { Score, VoteResult }
import ../../src/voting { Voter }
import ./record_parts { headline }
import ./turnout { turnout_text, VoterList }

pub view ResultPanel(outcome: VoteResult, quorum: Quorum?, voters: List<Voter>) {
  live day = singapore.date_text(singapore.date(outcome.finished_at))

  <div class="card stack">
    <hgroup>
      <h2>{headline(outcome)}</h2>
      <p>
        if outcome.score is none { "Ended on {@day}" } else { "Closed on {@day}" }
      </p>
    </hgroup>
    if outcome.score is some(Score { tally, winner }) {
      total = tally.challenger + tally.incumbent
      <Bar
        name={outcome.challenger}
        votes={tally.challenger}
        total={total}
        has_won={winner is :challenger}
      />
      <Bar
        name={outcome.incumbent}
        votes={tally.incumbent}
        total={total}
        has_won={winner is :incumbent}
      />
    }
    if quorum is none {
      <h3>"Who voted"</h3>
      <VoterList voters={voters.filter(voter => voter.has_voted)} is_over={true}/>
    } else {
      <h3>{turnout_text(voters, quorum)}</h3>
      <VoterList voters={voters} is_over={true}/>
    }
  </div>
}

// `total` isn't 0, since a vote can't be closed without a ballot.
view Bar(name: Text, votes: Int, total: Int, has_won: Bool) {
  <div class="bar" class.winner={has_won}>
    <strong>{name}</strong>
    <span>{votes.with_noun("vote", "votes")}</span>
    <div class="track"><div class="fill" style.width="{votes * 100 / total}%"></div></div>
  </div>
}
