// Who may do what. Queries and mutations ask these functions, and don't test the user themselves.
import calls
import server/backend { Tx }
import ./roles { Role }
import ./state { State }

pub fn check_may_set_up(db: State, tx: Tx) {
  roles.check_at_least(tx.role, :owner)
  if db.is_open() {
    fail calls.invalid("The menu is already open. Only a vote can change it now.")
  }
}
