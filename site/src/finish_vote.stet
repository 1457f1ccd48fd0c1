// An owner's two ways to finish a vote, and the question that comes before each.
import widgets/dialog
import ../../src/challenges { ChallengeCard }
import ../../src/rolls { Colleague }
import ../../src/voting { Voter }
import ./direction { isolated }

pub view FinishVote(
  card: ChallengeCard,
  voters: List<Voter>,
  candidates: List<Colleague>,
  is_short: Bool,
) {
  live absences = absences_text(voters, candidates)

  <div class="row">
    <button class="primary" disabled={is_short} on.click={close_vote(card.id, @absences)}>
      "Close the vote"
    </button>
    if card.allowed.has(:end_vote) {
      <button on.click={end_vote(card.id, @absences)}>"End with no result"</button>
    }
  </div>
}

// Says whose voices won't be heard if the vote finishes now: those who have a vote and haven't used
// it, and those who have none.
fn absences_text(voters: [Voter], candidates: [Colleague]) -> Text {
  voter_ids = Set.of(voters.map(voter => copy voter.id))
  left_off = candidates.filter(person => not voter_ids.has(person.id))
  absent = voters.filter(voter => not voter.has_voted).map(voter => isolated(voter.name))
  var text = if not absent.is_empty() {
    Text("Still to vote: {absent.join(", ")}.")
  } else if left_off.is_empty() {
    "Everyone has voted."
  } else {
    "Everyone on the roll has voted."
  }

  if not left_off.is_empty() {
    text.add(" Not on the roll: {left_off.map(person => isolated(person.name)).join(", ")}.")
  }

  text
}

action close_vote(id: Text, absences: Text) {
  skip if running

  if await dialog.confirm(
    "Close the vote?",
    detail: "{absences} The result is final.",
    accept: "Close and count",
  ) {
    await Server.voting.close(id)
  }
}

action end_vote(id: Text, absences: Text) {
  skip if running

  if await dialog.confirm(
    "End the vote with no result?",
    detail: "{absences} The ballots won't be counted, and the menu stays as it is. This is final.",
    accept: "End the vote",
    is_destructive: true,
  ) {
    await Server.voting.end_vote(id)
  }
}
