// The public menu.
import ../../src/account
import ../../src/menu { DishCard }
import ../../src/signboard
import ./dish_parts { DishPicture }
import ./layout { Shell }
import ./record_parts { CrewLink, Defenses, StandingLine }
import ./stall_sign { StallSign }

view MenuScreen() at "/" in Shell {
  live items = await Server.menu.items()
  live me = await Server.account.me()
  live sign = await Server.signboard.get()

  <title>{@sign.name}</title>
  <StallSign sign={@sign} may_edit={@me?.is_owner == true}/>
  if @items.is_empty() {
    <div class="empty">
      <p>"The menu isn't up yet."</p>
      if @me?.is_owner == true {
        <a class="button primary" href="/setup">"Set up the menu"</a>
      }
    </div>
    return
  }
  <ul class="board">
    for item in @items { <MenuCard item={item} is_crew={@me is not none}/> }
  </ul>
  <p class="house-rule muted">
    "We have room for {@items.size.with_noun("dish", "dishes")}. A new one gets on only by beating one of these in a vote. "
    "A dish that survives is safe for thirty days."
  </p>
}

view MenuCard(item: DishCard, is_crew: Bool) {
  <li class="dish">
    <div class="plate">
      if item.number is some(number) { <span class="place">{number}</span> }
      <DishPicture picture={item.listing.picture} class="food"/>
    </div>
    <div class="words">
      <div class="title">
        <h2><a href="/dishes/{item.id}">{item.name}</a></h2>
        <span class="price">"${item.listing.price}"</span>
      </div>
      <p class="description muted">{item.listing.description}</p>
      <div class="record">
        <div class="facts">
          <Defenses count={item.defenses}/><StandingLine standing={item.standing}/>
        </div> if is_crew { <CrewLink card={item}/> }
      </div>
    </div>
  </li>
}
