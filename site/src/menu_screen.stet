// The public menu.
import ../../src/account
import ../../src/menu { DishCard }
import ./dish_parts { DishPicture }
import ./layout { Shell }
import ./record_parts { Defenses, StandingLine }

view MenuScreen() at "/" in Shell {
  live items = await Server.menu.items()
  live me = await Server.account.me()

  if @items.is_empty() {
    <div class="empty">
      <p>"The menu isn't up yet."</p>
      if @me?.is_owner == true {
        <a class="button primary" href="/setup">"Set up the menu"</a>
      }
    </div>
  }
  <ul class="board">
    for item in @items { <MenuCard item={item}/> }
  </ul>
}

view MenuCard(item: DishCard) {
  <li class="dish">
    <div class="plate">
      if item.number is some(number) { <span class="place">{number}</span> }
      <DishPicture picture={item.listing.picture} class="food"/>
    </div>
    <div class="words">
      <div class="title">
        <h2><a href="/dishes/{item.id}">{item.name}</a></h2>
        <span class="price">"${item.listing.price}"</span>
      </div>
      <p class="description muted">{item.listing.description}</p>
      <div class="record"><Defenses count={item.defenses}/><StandingLine standing={item.standing}/></div>
    </div>
  </li>
}
