// A challenge before its tasting.
import editing { Draft }
import router
import widgets/dialog
import widgets/toasts
import ../../share/singapore
import ../../src/challenges { ChallengeCard }
import ../../src/proposals
import ../../src/voting
import ./layout { Field, SaveOrCancel }

pub view TastingPanel(challenge: ChallengeCard) {
  var is_moving = false

  <div class="card stack">
    <hgroup>
      <h2>"Tasting on {singapore.date_text(challenge.tasting_on)}"</h2>
      <p>"Once both dishes have been tasted, one of the family opens the vote."</p>
    </hgroup>
    if not challenge.allowed.is_empty() {
      <div class="row">
        if challenge.allowed.has(:open_vote) {
          <button class="primary" on.click={open_vote(challenge.id)}>"We've tasted both"</button>
        }
        if challenge.allowed.has(:move_tasting) {
          <button on.click={@is_moving = true}>"Move the tasting"</button>
        }
        if challenge.allowed.has(:withdraw) {
          <button class="ghost" on.click={withdraw(challenge.id)}>"Withdraw"</button>
        }
      </div>
    }
  </div>
  if @is_moving {
    <MoveDialog challenge={challenge} on.close={@is_moving = false}/>
  }
}

action open_vote(id: Text) {
  skip if running

  detail = "After this, the challenge can't be withdrawn."
  if await dialog.confirm("Open the vote?", detail: detail, accept: "Open the vote") {
    await Server.voting.open_vote(id)
  }
}

action withdraw(id: Text) {
  skip if running

  detail = "It won't count for or against either dish."
  if await dialog.confirm(
    "Withdraw this challenge?",
    detail: detail,
    accept: "Withdraw it",
    is_destructive: true,
  ) {
    await Server.proposals.withdraw(id)
    router.replace("/challenges")
    toasts.show("The challenge has been withdrawn.")
  }
}

view MoveDialog(challenge: ChallengeCard, on.close) {
  var draft = Draft.of(challenge.tasting_on)

  <dialog.Dialog aria-label="A new day for the tasting" on.close={on.close()}>
    <form
      edits={edit @draft}
      key={challenge.id}
      on.submit={
        await Server.proposals.move_tasting(challenge.id, form)
        on.close()
      }
    >
      <h2>"A new day for the tasting"</h2>
      <Field label="Tasting day" type="date" value={edit @draft} required/>
      <SaveOrCancel on.cancel={on.close()}/>
    </form>
  </dialog.Dialog>
}
