// Starts the server, which embeds the built page. Its settings are HOST, PORT, HOSTS, DATA,
// STET_BEHIND_PROXY, ADMIN_EMAIL, ADMIN_PASSWORD and those in mail_settings.stet.

import cores
import settings
import system
import server/backend
import server/built_page
import server/compression
import server/config
import server/earlier_pages
import server/http
import server/members
import server/private_rows
import server/saved_state
import ./access
import ./people
import ./privacy  // so that its claims are proved
import ./roles { Role }
import ./routes
import ./state { database }
import ./voting

// A ballot is opened only for its voter, or to be counted as its vote is closed.
claim never uses private_rows.read_as except [access.own_vote, voting.close, state.State.rules]

// Any account can be given a vote. It takes a permission to invite someone, withdraw an invitation,
// disable or enable anyone, or give a role. Only an owner is ever given one.
claim before members.as_staff(staff) { staff.role >= Role.owner.rank() }
claim never uses members.allowed_by_app
claim never uses members.as_self

// These would let someone join with no invitation.
claim never uses members.add_account
claim never uses members.sign_up
claim never uses backend.sign_up
claim never uses backend.sign_up_with_code

// A challenge is drawn with all of its notes, and one person's can add about 300 KB.
const render_limits = http.RenderLimits { max_added_bytes: 16_000_000 }

fn main() {
  system.private_file_modes()  // so that this machine's other users can't read what it saves
  host = settings.host("HOST") else "127.0.0.1"
  port = settings.port("PORT") else 8080
  routes.config().validate(host)  // so that a bad setting stops it before it upgrades the data
  var page = built_page.load()
  with saved_state.Store = database.open(state.store_options) {
    // After a deploy, a returning visitor then downloads only what has changed in the scripts.
    earlier_pages.remember(edit page, database.upload_folder().path)
    people.add_first_owner()

    // Up to four cores serve requests. They share what's provided above, and each has its own
    // copy of anything that's created inside this call (stet doc SERVICE.cores).
    cores.each(config.core_count(port), _ => {
      http.serve(
        host,
        port,
        routes.config(),
        routes.identify,
        routes.error_response,
        store: database.upkeep(),
        router => {
          routes.add(edit router)

          router.public_page("GET /*", page, limits: render_limits)
          router.health("/healthz", () => true)
        },
        order: compression.Gzipped(),
      )
    })
  }
}
