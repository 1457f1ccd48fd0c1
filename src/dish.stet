// A dish, whether it's on the menu, challenging for a place, or has lost one.
import unicode
import server/store
import ../share/picture { Picture }
import ./naming

// A form shows the message that follows each `where`.
pub type DishName = Text
  where not unicode.trim(it).is_empty() and it.char_count() <= 60,
    "Enter a name of up to 60 characters."

pub type Description = Text where it.char_count() <= 160, "Keep the description to 160 characters."

// In Singapore dollars.
pub type Price = Decimal(2) where 0.01 <= it <= 999.99, "Enter a price from $0.01 to $999.99."

// What customers read about a dish. Unlike its name, this can change without a vote.
pub data Listing { price: Price, description: Description = "", picture: Picture = :rice }

pub data Dish { name: DishName, listing: Listing }

pub data DishIndexes { name: store.Index<Text> }

// This isn't a unique index, since an earlier release let in twins, and the server has to start on
// those. `menu_rules.adds_no_twin` keeps out any more.
pub DishIndexes is store.Indexes<Text, Dish> {
  fn add_keys(edit self, _id: Text, dish: Dish) { @name.add(naming.name_key(dish.name)) }
}
