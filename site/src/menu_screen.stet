// The public menu.
import ../../src/menu
import ./layout { Shell }

view MenuScreen() at "/" in Shell {
  live items = await Server.menu.items()

  if @items.is_empty() { <p class="empty">"The menu isn't up yet."</p> }
  <ul>
    for item in @items { <li>{item.name}</li> }
  </ul>
}
