// The public menu.
import ../../src/account
import ../../src/menu { DishCard }
import ./dish_parts { DishPicture }
import ./layout { Shell }
import ./record_parts { CrewLink, Defenses, StandingLine }

view MenuScreen() at "/" in Shell {
  live items = await Server.menu.items()
  live me = await Server.account.me()

  if @items.is_empty() {
    <div class="empty">
      <p>"The menu isn't up yet."</p>
      if @me?.is_owner == true {
        <a class="button primary" href="/setup">"Set up the menu"</a>
      }
    </div>
  }
  <ul class="board">
    for item in @items { <MenuCard item={item} is_crew={@me is not none}/> }
  </ul>
}

view MenuCard(item: DishCard, is_crew: Bool) {
  <li class="dish">
    <div class="plate">
      if item.number is some(number) { <span class="place">{number}</span> }
      <DishPicture picture={item.listing.picture} class="food"/>
    </div>
    <div class="words">
      <div class="title">
        <h2><a href="/dishes/{item.id}">{item.name}</a></h2>
        <span class="price">"${item.listing.price}"</span>
      </div>
      <p class="description muted">{item.listing.description}</p>
      <div class="record">
        <div class="facts">
          <Defenses count={item.defenses}/><StandingLine standing={item.standing}/>
        </div> if is_crew { <CrewLink card={item}/> }
      </div>
    </div>
  </li>
}
