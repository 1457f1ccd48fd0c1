// A voter's two buttons, and the sending of their presses.
import icons { Icon }
import ../../src/challenge { Side }
import ../../src/challenges { ChallengeCard }
import ../../src/voting

pub view Ballot(card: ChallengeCard, my_vote: Side?) {
  <hgroup>
    <h2>"Which should be on the menu?"</h2>
    <p>
      "Your choice isn't shown, but the final score and who voted are. A one-sided result "
      "gives it away, and anyone who is alone on a side can tell how the rest voted. "
      "You can change it until the owner closes the vote."
    </p>
  </hgroup>
  <div class="ballot">
    <Choice id={card.id} side={:challenger} name={card.challenger.name} my_vote={my_vote}/>
    <Choice id={card.id} side={:incumbent} name={card.incumbent.name} my_vote={my_vote}/>
  </div>
}

// This is marked only once the server has the ballot, so nobody thinks that a lost one counted.
view Choice(id: Text, side: Side, name: Text, my_vote: Side?) {
  live is_on_its_way = Server.voting.cast.pending_for(id)?.side == side

  <button
    aria-label="Vote for {name}"
    aria-pressed={my_vote == side}
    aria-busy={@is_on_its_way}
    on.click={cast(id, side)}
  >
    <Icon name={if my_vote == side { icons.circle_check_big } else { icons.circle }}/>
    {name}
  </button>
}

// A button that awaited this itself would drop its presses meanwhile. Restarting cancels no call,
// and the page sends them in order, so the last press wins. It also clears an earlier one's error.
action cast(id: Text, side: Side) {
  restart if running for id

  await Server.voting.cast(id, side)
}
