// A challenge before its tasting.
import editing { Draft }
import router
import widgets/dialog
import widgets/toasts
import ../../share/singapore
import ../../src/challenges { ChallengeCard }
import ../../src/proposals
import ../../src/rolls { Colleague }
import ../../src/voting
import ./layout { Field, SaveOrCancel }

pub view TastingPanel(challenge: ChallengeCard, candidates: List<Colleague>) {
  var is_opening = false
  var is_moving = false

  <div class="card stack">
    <hgroup>
      <h2>"Tasting on {singapore.date_text(challenge.tasting_on)}"</h2>
      <p>
        "Once both dishes have been tasted, one of the family ticks who tasted them and opens the vote."
      </p>
    </hgroup>
    if not challenge.allowed.is_empty() {
      <div class="row">
        if challenge.allowed.has(:open_vote) {
          <button class="primary" on.click={@is_opening = true}>"We've tasted both"</button>
        }
        if challenge.allowed.has(:move_tasting) {
          <button on.click={@is_moving = true}>"Move the tasting"</button>
        }
        if challenge.allowed.has(:withdraw) {
          <button class="ghost" on.click={withdraw(challenge.id)}>"Withdraw"</button>
        }
      </div>
    }
  </div>
  if @is_opening {
    <RollDialog id={challenge.id} candidates={candidates} on.close={@is_opening = false}/>
  }
  if @is_moving {
    <MoveDialog challenge={challenge} on.close={@is_moving = false}/>
  }
}

view RollDialog(id: Text, candidates: List<Colleague>, on.close) {
  <dialog.Dialog aria-label="Open the vote" on.close={on.close()}>
    <form on.submit={await Server.voting.open_vote(id, form)}>
      <hgroup>
        <h2>"Who tasted both dishes?"</h2>
        <p>
          "Only they can vote, and they have to be more than half of the crew. "
          "After this, the challenge can't be withdrawn."
        </p>
      </hgroup>
      <div class="tasters" role="group" aria-label="The crew">
        for person in candidates {
          <label><input type="checkbox" name="taster_ids" value={person.id}/>{person.name}</label>
        }
      </div>
      <footer>
        <button class="primary">"Open the vote"</button>
        <button type="button" on.click={on.close()}>"Cancel"</button>
      </footer>
    </form>
  </dialog.Dialog>
}

action withdraw(id: Text) {
  skip if running

  detail = "It won't count for or against either dish."
  if await dialog.confirm(
    "Withdraw this challenge?",
    detail: detail,
    accept: "Withdraw it",
    is_destructive: true,
  ) {
    await Server.proposals.withdraw(id)
    router.replace("/challenges")
    toasts.show("The challenge has been withdrawn.")
  }
}

view MoveDialog(challenge: ChallengeCard, on.close) {
  var draft = Draft.of(challenge.tasting_on)

  <dialog.Dialog aria-label="A new day for the tasting" on.close={on.close()}>
    <form
      edits={edit @draft}
      key={challenge.id}
      on.submit={
        await Server.proposals.move_tasting(challenge.id, form)
        on.close()
      }
    >
      <h2>"A new day for the tasting"</h2>
      <Field label="Tasting day" type="date" value={edit @draft} required/>
      <SaveOrCancel on.cancel={on.close()}/>
    </form>
  </dialog.Dialog>
}
