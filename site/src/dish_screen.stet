// One dish, with its record.
import editing { Draft }
import widgets/dialog
import ../../share/singapore
import ../../src/account
import ../../src/menu { DishCard }
import ../../src/records
import ./dish_parts { DishPicture, ListingFields }
import ./layout { SaveOrCancel, Shell }
import ./record_parts { CrewLink, ResultList, StandingLine }

view DishScreen(id: Text) at "/dishes/{id}" in Shell {
  live record = await Server.records.of_dish(id)
  live me = await Server.account.me()
  live card = @record.card
  var is_editing = false

  <title>{@card.name}</title>
  <div class="profile">
    <DishPicture picture={@card.listing.picture} class="portrait"/>
    <div class="stack">
      <hgroup><h1>{@card.name}</h1><p>{@card.listing.description}</p></hgroup>
      <StandingLine standing={@card.standing}/>
      <div class="row">
        if @me is not none { <CrewLink card={@card}/> }
        if @me?.is_family == true {
          <button class="small" on.click={@is_editing = true}>"Edit"</button>
        }
      </div>
    </div>
  </div>
  if @is_editing {
    <ListingEditor card={@card} on.close={@is_editing = false}/>
  }
  <Figures card={@card}/>
  <section>
    <h2>"Its record"</h2><ResultList results={@record.results} has_links={@me is not none}/>
  </section>
}

view Figures(card: DishCard) {
  <dl class="stats">
    <div><dt>"Defenses"</dt><dd>{card.defenses}</dd></div>
    <div><dt>"Price"</dt><dd>"${card.listing.price}"</dd></div>
    if card.number is some(number) and card.since is some(since) {
      <div><dt>"Menu number"</dt><dd>{number}</dd></div>
      <div><dt>"On the menu since"</dt><dd>{singapore.date_text(since)}</dd></div>
    }
  </dl>
}

view ListingEditor(card: DishCard, on.close) {
  var draft = Draft.of(card.listing)

  <dialog.Dialog aria-label="Edit {card.name}" on.close={on.close()}>
    <form
      edits={edit @draft}
      key={card.id}
      on.submit={
        await Server.menu.update_listing(card.id, form)
        on.close()
      }
    >
      <hgroup>
        <h2>{card.name}</h2><p>"A different name is a different dish, and takes a vote."</p>
      </hgroup>
      <ListingFields listing={edit @draft}/>
      <SaveOrCancel on.cancel={on.close()}/>
    </form>
  </dialog.Dialog>
}
