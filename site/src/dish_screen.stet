// One dish, with its record.
import ../../share/singapore
import ../../src/account
import ../../src/menu { DishCard }
import ../../src/records
import ./dish_parts { DishPicture }
import ./layout { Shell }
import ./record_parts { CrewLink, ResultList, StandingLine }

view DishScreen(id: Text) at "/dishes/{id}" in Shell {
  live record = await Server.records.of_dish(id)
  live me = await Server.account.me()
  live card = @record.card

  <title>{@card.name}</title>
  <div class="profile">
    <DishPicture picture={@card.listing.picture} class="portrait"/>
    <div class="stack">
      <hgroup><h1>{@card.name}</h1><p>{@card.listing.description}</p></hgroup>
      <StandingLine standing={@card.standing}/>
      if @me is not none { <div class="row"><CrewLink card={@card}/></div> }
    </div>
  </div>
  <Figures card={@card}/>
  <section>
    <h2>"Its record"</h2><ResultList results={@record.results} has_links={@me is not none}/>
  </section>
}

view Figures(card: DishCard) {
  <dl class="stats">
    <div><dt>"Defenses"</dt><dd>{card.defenses}</dd></div>
    <div><dt>"Price"</dt><dd>"${card.listing.price}"</dd></div>
    if card.number is some(number) and card.since is some(since) {
      <div><dt>"Menu number"</dt><dd>{number}</dd></div>
      <div><dt>"On the menu since"</dt><dd>{singapore.date_text(since)}</dd></div>
    }
  </dl>
}
