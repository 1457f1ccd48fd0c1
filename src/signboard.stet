// What the stall says about itself, above the menu.
import calls { Edit }
import server/backend { Staff, Tx, User }
import ./access
import ./state { State }

pub type StallName = Text
  where not it.is_blank() and it.char_count() <= 60, "Enter a name of up to 60 characters."

pub type SignLine = Text where it.char_count() <= 100, "Keep this to 100 characters."

pub data Signboard { name: StallName = "Our Stall", location: SignLine = "", hours: SignLine = "" }

export query get(_user: User?, db: State) -> Signboard by anyone { db.stall.signboard }

export mutation update(
  _: Staff,
  edit db: State,
  edit tx: Tx,
  change: Edit<Signboard>,
) -> Signboard {
  access.check_may_edit_signboard(tx)
  db.stall.signboard = change.over(db.stall.signboard)
  db.stall.signboard
}
