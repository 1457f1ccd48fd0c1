// The signboard above the menu.
import editing { Draft }
import icons { Icon }
import widgets/dialog
import ../../src/signboard { Signboard }
import ./layout { Field, SaveOrCancel }

pub view StallSign(sign: Signboard, may_edit: Bool) {
  var is_editing = false

  <div class="sign">
    <h1>{sign.name}</h1>
    <div class="lines">
      if not sign.location.is_blank() { <p><Icon name={icons.map_pin}/>{sign.location}</p> }
      if not sign.hours.is_blank() { <p><Icon name={icons.clock}/>{sign.hours}</p> }
    </div>
    if may_edit {
      <button class="ghost icon" aria-label="Edit the signboard" on.click={@is_editing = true}>
        <Icon name={icons.pencil}/>
      </button>
    }
  </div>
  if @is_editing { <SignEditor sign={sign} on.close={@is_editing = false}/> }
}

view SignEditor(sign: Signboard, on.close) {
  var draft = Draft.of(sign)

  <dialog.Dialog aria-label="The signboard" on.close={on.close()}>
    <form
      edits={edit @draft}
      key="sign"
      on.submit={
        await Server.signboard.update(form)
        on.close()
      }
    >
      <h2>"The signboard"</h2>
      <Field label="Stall's name" value={edit @draft.name} required/>
      <Field label="Where it is" placeholder="Hawker centre and unit" value={edit @draft.location}/>
      <Field label="Opening hours" value={edit @draft.hours}/>
      <SaveOrCancel on.cancel={on.close()}/>
    </form>
  </dialog.Dialog>
}
