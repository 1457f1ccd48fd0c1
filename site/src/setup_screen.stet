// Where the owner lists the first dishes and opens the menu.
import calls
import editing { Draft }
import router
import widgets/dialog
import ../../src/dish { Listing }
import ../../src/setup { FirstDish }
import ./dish_parts { ListingFields, Thumbnail }
import ./layout { Field, Shell }

view SetupScreen() at "/setup" in Shell {
  live dishes = await Server.setup.dishes()

  <title>"Set up the menu"</title>
  <hgroup>
    <h1>"Set up the menu"</h1>
    <p>"List what the stall sells today. Once the menu is open, only a vote can change it."</p>
  </hgroup>
  if @dishes is some(dishes) {
    <div class="columns"><NewDishForm/><FirstMenu dishes={dishes}/></div>
  } else {
    <p class="empty">"The menu is already open."</p>
  }
}

view NewDishForm() {
  var draft = Draft<Listing>.blank()

  <form
    class="card"
    edits={edit @draft}
    key="new"
    on.submit={
      await Server.setup.add(form)
      form.reset()
    }
  >
    <Field label="Name" name="name" required autocomplete="off"/>
    <ListingFields listing={edit @draft}/>
    <footer><button>"Add dish"</button></footer>
  </form>
}

view FirstMenu(dishes: List<FirstDish>) {
  live decision = calls.deciding_on(dishes)

  action open_menu() {
    skip if running

    question = "Open the menu with {dishes.size.with_noun("dish", "dishes")}?"
    detail = "It will always have that many, and their names can't be changed."
    if await dialog.confirm(question, detail: detail, accept: "Open it") {
      await Server.setup.open_menu(@decision.seen)
      router.push("/")
    }
  }

  <div class="card stack">
    <h2>"Your first menu"</h2>
    if dishes.is_empty() {
      <p class="empty">"The dishes that you add will be listed here."</p>
    }
    <ul class="list">
      for index, first in dishes {
        <li>
          <Thumbnail picture={first.listing.picture}/>
          <div>
            <strong>"{index + 1}. {first.name}"</strong><small>"${first.listing.price}"</small>
          </div>
          <button
            class="ghost small"
            aria-label="Remove {first.name}"
            on.click={await Server.setup.remove(first.id)}
          >
            "Remove"
          </button>
        </li>
      }
    </ul>
    <button class="primary" disabled={dishes.is_empty()} on.click={open_menu()}>
      "Open the menu"
    </button>
  </div>
}
