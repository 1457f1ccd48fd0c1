// A challenge while its vote is open.
import avatar { Avatar }
import icons { Icon }
import widgets/dialog
import ../../src/challenge { Side }
import ../../src/challenges { ChallengeCard }
import ../../src/rolls { Colleague }
import ../../src/voting { Voter }

pub view VotePanel(
  card: ChallengeCard,
  my_vote: Side?,
  voters: List<Voter>,
  left_off: List<Colleague>,
) {
  live absent = voters.filter(voter => not voter.has_voted).map(voter => copy voter.name)
  live turnout = voters.size - @absent.size

  <div class="card stack">
    if card.allowed.has(:vote) {
      <Ballot card={card} my_vote={my_vote}/>
    } else {
      <hgroup>
        <h2>"The tasters are voting"</h2>
        <p>
          "You aren't on the roll, so you have no ballot. If you tasted both dishes, the owner can add you."
        </p>
      </hgroup>
    }
    <h3>"{@turnout} of {voters.size} voted"</h3>
    <VoterList voters={voters}/>
    if card.allowed.has(:add_taster) and not left_off.is_empty() {
      <AddTaster id={card.id} left_off={left_off}/>
    }
    if card.allowed.has(:close) {
      <button class="primary" disabled={@turnout == 0} on.click={close_vote(card.id, @absent)}>
        "Close the vote"
      </button>
    }
  </div>
}

view Ballot(card: ChallengeCard, my_vote: Side?) {
  <hgroup>
    <h2>"Which should be on the menu?"</h2>
    <p>
      "Your choice isn't shown, but the final score and who voted are, so a one-sided result "
      "gives it away. You can change it until the owner closes the vote."
    </p>
  </hgroup>
  <div class="ballot">
    <Choice id={card.id} side={:challenger} name={card.challenger.name} my_vote={my_vote}/>
    <Choice id={card.id} side={:incumbent} name={card.incumbent.name} my_vote={my_vote}/>
  </div>
}

// This is marked only once the server has the ballot, so nobody thinks that a lost one counted.
view Choice(id: Text, side: Side, name: Text, my_vote: Side?) {
  <button
    aria-label="Vote for {name}"
    aria-pressed={my_vote == side}
    on.click={await Server.voting.cast(id, side)}
  >
    <Icon name={if my_vote == side { icons.circle_check_big } else { icons.circle }}/>
    {name}
  </button>
}

pub view VoterList(voters: List<Voter>) {
  <ul class="voters">
    for voter in voters {
      <li class={if voter.has_voted { "voted" } else { "awaited" }}>
        <Avatar name={voter.name}/>
        <span class="voter">{voter.name}</span>
        <Icon name={if voter.has_voted { icons.check } else { icons.hourglass }} class="mark"/>
        <span class="sr-only">
          if voter.has_voted { "has voted" } else { "hasn't voted" }
        </span>
      </li>
    }
  </ul>
}

view AddTaster(id: Text, left_off: List<Colleague>) {
  <form
    on.submit={
      await Server.rolls.add(id, form)
      form.reset()
    }
  >
    <label>
      "Someone else who tasted both"
      <select name="taster_id" aria-label="Someone else who tasted both" required>
        <option value="">"Choose one of the crew"</option>
        for person in left_off { <option value={person.id}>{person.name}</option> }
      </select>
      <small>"Nobody can be taken off the roll again."</small>
    </label>
    <footer><button>"Add to the roll"</button></footer>
  </form>
}

action close_vote(id: Text, absent: List<Text>) {
  skip if running

  turnout = if absent.is_empty() {
    "Everyone has voted."
  } else {
    "Still to vote: {absent.join(", ")}."
  }

  if await dialog.confirm(
    "Close the vote?",
    detail: "{turnout} The result is final.",
    accept: "Close and count",
  ) {
    await Server.voting.close(id)
  }
}
