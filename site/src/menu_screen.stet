// The public menu.
import ../../src/account
import ../../src/menu { MenuItem }
import ./dish_parts { DishPicture }
import ./layout { Shell }

view MenuScreen() at "/" in Shell {
  live items = await Server.menu.items()
  live me = await Server.account.me()

  if @items.is_empty() {
    <div class="empty">
      <p>"The menu isn't up yet."</p>
      if @me?.is_owner == true {
        <a class="button primary" href="/setup">"Set up the menu"</a>
      }
    </div>
  }
  <ul class="board">
    for item in @items { <MenuCard item={item}/> }
  </ul>
}

view MenuCard(item: MenuItem) {
  <li class="dish">
    <div class="plate">
      <span class="place">{item.number}</span>
      <DishPicture picture={item.listing.picture} class="food"/>
    </div>
    <div class="words">
      <div class="title">
        <h2>{item.name}</h2>
        <span class="price">"${item.listing.price}"</span>
      </div>
      <p class="description muted">{item.listing.description}</p>
    </div>
  </li>
}
