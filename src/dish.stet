// A dish, whether it's on the menu, challenging for a place, or has lost one.
import calls
import unicode
import server/store
import ../share/picture { Picture }

// A form shows the message that follows each `where`.
pub type DishName = Text
  where not unicode.trim(it).is_empty() and it.char_count() <= 60,
    "Enter a name of up to 60 characters."

pub type Description = Text where it.char_count() <= 160, "Keep the description to 160 characters."

// In Singapore dollars.
pub type Price = Decimal(2) where 0.01 <= it <= 999.99, "Enter a price from $0.01 to $999.99."

// What customers read about a dish. Unlike its name, this can change without a vote.
pub data Listing { price: Price, description: Description = "", picture: Picture = :rice }

pub data Dish { name: DishName, listing: Listing }

pub data DishIndexes { name: store.Index<Text> }

// This isn't a unique index, since an earlier release let in twins, and the server has to start on
// those. `menu_rules.adds_no_twin` keeps out any more.
pub DishIndexes is store.Indexes<Text, Dish> {
  fn add_keys(edit self, _id: Text, dish: Dish) { @name.add(name_key(dish.name)) }
}

// Two names are the same dish's if they differ only in case, spaces, hyphens, characters that can't
// be seen, or the form of a letter, such as a Chinese keyboard's wide ones.
pub fn name_key(name: Str) -> Text {
  var kept = ""
  for c in unicode.nfkd(name).chars {
    if not is_ignored(c) { kept.push_char(c) }
  }

  unicode.name_key(kept)
}

fn is_ignored(c: Char) -> Bool {
  c.is_space()
    or unicode.is_default_ignorable(c)
    or unicode.category(c) is :dash_punctuation | :control | :format
    or drawn_as_hyphen.has(c)
    or drawn_as_blank.has(c)
}

// Unicode counts these as symbols, or as other punctuation.
const drawn_as_hyphen = ['\u{2d7}', '\u{2043}', '\u{2212}']
const drawn_as_blank = ['\u{2800}', '\u{fffc}', '\u{1d159}']

// This has the letters after it drawn backward, so that "askaL" would show as "Laksa".
const right_to_left_override = "\u{202e}"

pub fn is_readable(name: Str) -> Bool {
  not name_key(name).is_empty() and not name.contains(right_to_left_override)
}

// This isn't part of `DishName`, since the names that are already saved have to fit that.
pub fn check_readable(name: Str) {
  if not is_readable(name) {
    fail calls.invalid("Enter a name that can be read.", field: "name")
  }
}
