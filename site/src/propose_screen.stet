// Proposing a new dish, or a comeback for one that has lost.
import editing { Draft }
import router
import widgets/tabs
import ../../share/singapore
import ../../src/account
import ../../src/dish { Listing }
import ../../src/menu { DishCard }
import ../../src/proposals
import ../../src/records
import ./dish_parts { ListingFields, Thumbnail }
import ./layout { Field, Shell }
import ./record_parts { StandingLine }

table Kind | label: Str {
  new_dish | "A new dish"
  comeback | "A comeback"
}

view ProposeScreen(edit against: Text = "") at "/challenges/new" in Shell {
  live name = await Server.account.name()
  live on_menu = await Server.menu.items()
  live dishes = await Server.records.all_dishes()
  var kind = Kind.new_dish

  <title>"Propose a dish"</title>
  <hgroup>
    <h1>"Propose a dish"</h1>
    <p>"It needs more votes than the dish that it replaces. Good luck, {@name}!"</p>
  </hgroup>
  <div class="proposal">
    <div class="stack">
      <h2>"One off: which dish should go?"</h2>
      <IncumbentPicker cards={@on_menu} chosen={edit @against}/>
    </div>
    <div class="stack">
      <h2>"One on: what takes its place?"</h2>
      <div class="card stack">
        <tabs.Tabs
          id="kind"
          aria-label="Kind of challenger"
          items={Kind.all}
          selected={@kind}
          on.select={@kind = value}
        >
          view label(choice) { {choice.label} }
        </tabs.Tabs>
        <tabs.Panel id="kind">
          // The other form is only hidden, so that it keeps what was typed in it.
          <div hidden={@kind is not :new_dish}><NewDishForm against={@against}/></div>
          <div hidden={@kind is not :comeback}>
            <ComebackForm
              against={@against}
              cards={@dishes.filter(card => card.standing is :off_menu)}
            />
          </div>
        </tabs.Panel>
      </div>
    </div>
  </div>
}

// A dish that someone else has just challenged stays chosen, and the server then says what
// happened.
view IncumbentPicker(cards: List<DishCard>, edit chosen: Text) {
  if cards.is_empty() { <p class="empty">"The menu isn't up yet."</p> }
  <div class="incumbents" role="radiogroup" aria-label="The dish to replace">
    for card in cards {
      <label>
        <input
          type="radio"
          name="incumbent"
          aria-label="Replace {card.name}"
          value={card.id}
          checked={@chosen == card.id}
          on.change={@chosen = card.id}
          disabled={card.standing is not :open_to_challenge}
        />
        <Thumbnail picture={card.listing.picture}/>
        <span class="words">
          <strong>{card.name}</strong><small><StandingLine standing={card.standing}/></small>
        </span>
      </label>
    }
  </div>
}

view NewDishForm(against: Text) {
  var draft = Draft<Listing>.blank()

  <form
    edits={edit @draft}
    key="new"
    on.submit={
      id = await Server.proposals.new_dish(against, form)
      router.push("/challenges/{id}")
    }
  >
    <Field label="Name" name="name" required autocomplete="off"/>
    <ListingFields listing={edit @draft}/>
    <ChallengeFields/>
  </form>
}

view ComebackForm(against: Text, cards: List<DishCard>) {
  if cards.is_empty() {
    <p class="empty">"A dish that loses a vote can try again from here."</p>
    return
  }
  <form
    on.submit={
      id = await Server.proposals.comeback(against, form)
      router.push("/challenges/{id}")
    }
  >
    <label>
      "Dish to bring back"
      <select name="challenger_id" required>
        <option value="">"Choose a dish"</option>
        for card in cards { <option value={card.id}>{card.name}</option> }
      </select>
    </label>
    <ChallengeFields/>
  </form>
}

view ChallengeFields() {
  var tomorrow = singapore.date(Clock.now() + 24h)

  <div><label>"Why should it get on?" <textarea name="pitch" rows="2"></textarea></label></div>
  <Field label="Tasting day" name="tasting_on" type="date" value="{@tomorrow}" required/>
  <footer><button class="primary">"Propose it"</button></footer>
}
