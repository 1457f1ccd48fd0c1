// A challenge while its vote is open.
import avatar { Avatar }
import icons { Icon }
import widgets/dialog
import ../../share/quorum { missing_ballots }
import ../../share/singapore
import ../../src/challenge { Side }
import ../../src/challenges { ChallengeCard, Quorum }
import ../../src/rolls { Colleague }
import ../../src/voting { Voter }
import ./direction { isolated }

pub view VotePanel(
  card: ChallengeCard,
  my_vote: Side?,
  voters: List<Voter>,
  candidates: List<Colleague>,
) {
  live missing = missing_ballots(card.quorum?.needed, voters.count(voter => voter.has_voted))
  live absences = absences_text(voters, candidates)

  <div class="card stack">
    if card.allowed.has(:vote) {
      <Ballot card={card} my_vote={my_vote}/>
    } else {
      <hgroup>
        <h2>"The tasters are voting"</h2>
        <p>
          "You aren't on the roll, so you have no ballot. If you tasted both dishes, "
          if card.allowed.has(:add_taster) {
            "you can add yourself."
          } else {
            "the owner can add you."
          }
        </p>
      </hgroup>
    }
    <h3>{turnout_text(voters, card.quorum)}</h3>
    <VoterList voters={voters}/>
    if card.quorum is some(quorum) and @missing > 0 {
      <p class="shortfall muted">
        "{@missing.with_noun("more ballot is", "more ballots are")} needed before it can be closed. "
        "If it's still short, the owner can end it with no result from "
        "{singapore.deadline_text(quorum.may_end_from)}."
      </p>
    }
    if card.allowed.has(:add_taster) and not candidates.is_empty() {
      <AddTaster id={card.id} candidates={candidates}/>
    }
    if card.allowed.has(:close) {
      <div class="row">
        <button class="primary" disabled={@missing > 0} on.click={close_vote(card.id, @absences)}>
          "Close the vote"
        </button>
        if card.allowed.has(:end_vote) {
          <button on.click={end_vote(card.id, @absences)}>"End with no result"</button>
        }
      </div>
    }
  </div>
}

view Ballot(card: ChallengeCard, my_vote: Side?) {
  <hgroup>
    <h2>"Which should be on the menu?"</h2>
    <p>
      "Your choice isn't shown, but the final score and who voted are. A one-sided result "
      "gives it away, and anyone who is alone on a side can tell how the rest voted. "
      "You can change it until the owner closes the vote."
    </p>
  </hgroup>
  <div class="ballot">
    <Choice id={card.id} side={:challenger} name={card.challenger.name} my_vote={my_vote}/>
    <Choice id={card.id} side={:incumbent} name={card.incumbent.name} my_vote={my_vote}/>
  </div>
}

// This is marked only once the server has the ballot, so nobody thinks that a lost one counted.
view Choice(id: Text, side: Side, name: Text, my_vote: Side?) {
  live is_on_its_way = Server.voting.cast.pending_for(id)?.side == side

  <button
    aria-label="Vote for {name}"
    aria-pressed={my_vote == side}
    aria-busy={@is_on_its_way}
    on.click={cast(id, side)}
  >
    <Icon name={if my_vote == side { icons.circle_check_big } else { icons.circle }}/>
    {name}
  </button>
}

// A button that awaited this itself would drop its presses meanwhile. Restarting cancels no call,
// and the page sends them in order, so the last press wins. It also clears an earlier one's error.
action cast(id: Text, side: Side) {
  restart if running for id

  await Server.voting.cast(id, side)
}

pub fn turnout_text(voters: [Voter], quorum: Quorum?) -> Text {
  turnout: Text = "{voters.count(voter => voter.has_voted)} of {voters.size} voted"
  if quorum?.needed is some(needed) { "{turnout}, {needed} needed" } else { turnout }
}

pub view VoterList(voters: List<Voter>, is_over: Bool = false) {
  // An icon is borrowed, so as a live value it would panic when the server draws this.
  no_ballot = if is_over { icons.minus } else { icons.hourglass }

  <ul class="voters">
    for voter in voters {
      <li class={if voter.has_voted { "voted" } else { "awaited" }}>
        <Avatar name={voter.name}/>
        <span class="voter">{voter.name}</span>
        <Icon name={if voter.has_voted { icons.check } else { no_ballot }} class="mark"/>
        <span class="sr-only">
          if voter.has_voted {
            "has voted"
          } else if is_over {
            "didn't vote"
          } else {
            "hasn't voted"
          }
        </span>
      </li>
    }
  </ul>
}

view AddTaster(id: Text, candidates: List<Colleague>) {
  <form
    on.submit={
      await Server.rolls.add(id, form)
      form.reset()
    }
  >
    <label>
      "Someone else who tasted both"
      <select name="taster_id" aria-label="Someone else who tasted both" required>
        <option value="">"Choose one of the crew"</option>
        for person in candidates { <option value={person.id}>{person.name}</option> }
      </select>
      <small>"Nobody can be taken off the roll again."</small>
    </label>
    <footer><button>"Add to the roll"</button></footer>
  </form>
}

// Says whose voices won't be heard if the vote finishes now: those who have a vote and haven't used
// it, and those who have none.
fn absences_text(voters: [Voter], candidates: [Colleague]) -> Text {
  voter_ids = Set.of(voters.map(voter => copy voter.id))
  left_off = candidates.filter(person => not voter_ids.has(person.id))
  absent = voters.filter(voter => not voter.has_voted).map(voter => isolated(voter.name))
  var text = if not absent.is_empty() {
    Text("Still to vote: {absent.join(", ")}.")
  } else if left_off.is_empty() {
    "Everyone has voted."
  } else {
    "Everyone on the roll has voted."
  }

  if not left_off.is_empty() {
    text.add(" Not on the roll: {left_off.map(person => isolated(person.name)).join(", ")}.")
  }

  text
}

action close_vote(id: Text, absences: Text) {
  skip if running

  if await dialog.confirm(
    "Close the vote?",
    detail: "{absences} The result is final.",
    accept: "Close and count",
  ) {
    await Server.voting.close(id)
  }
}

action end_vote(id: Text, absences: Text) {
  skip if running

  if await dialog.confirm(
    "End the vote with no result?",
    detail: "{absences} The ballots won't be counted, and the menu stays as it is. This is final.",
    accept: "End the vote",
    is_destructive: true,
  ) {
    await Server.voting.end_vote(id)
  }
}
