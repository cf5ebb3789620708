// Starts the server, which embeds the built page. Its settings are HOST, PORT, HOSTS, DATA,
// STET_BEHIND_PROXY, ADMIN_EMAIL, ADMIN_PASSWORD and those in mail_settings.stet.

import cores
import settings
import system
import server/backend
import server/built_page
import server/compression
import server/config
import server/earlier_pages
import server/http
import server/members
import server/private_rows
import server/saved_state
import ./access
import ./conversation
import ./people
import ./routes
import ./secrecy
import ./quotas
import ./state { database }
import ./statements

// Only access.statement can find a saved statement, or look inside one.
claim never uses state.State.stored_statement except [access.statement]
claim never uses private_rows.read_as except [access.statement]

// Only the thread's query is given other people's statements, and secrecy.stet covers that. No
// other code can call that query, as it might for someone other than its own caller.
claim never uses access.statement except [access.statements, statements.save]
claim never uses access.statements except [conversation.read]
claim never uses conversation.read except [conversation.add_routes]

// How often someone has saved a statement only decides whether they may save another.
claim never uses state.State.statements_saved except [quotas.spend_statement]
claim never uses quotas.spend_statement except [statements.save]

// The rules can't see these edits to an account, so each is made only where its row changes too.
claim never uses members.disable except [people.set_removed]
claim never uses members.enable except [people.set_removed]
claim never uses members.withdraw_invitation except [people.withdraw]

fn main() {
  system.private_file_modes()  // so that this machine's other users can't read what it saves
  host = settings.host("HOST") else "127.0.0.1"
  port = settings.port("PORT") else 8080
  routes.config().validate(host)  // so that a bad setting stops it before it upgrades the data
  var page = built_page.load()
  with saved_state.Store = database.open(state.store_options) {
    // After a deploy, a returning visitor then downloads only what has changed in the scripts.
    earlier_pages.remember(edit page, database.upload_folder().path)
    people.add_first_moderator()

    // Up to four cores serve requests. They share what's provided above, and each has its own
    // copy of anything that's created inside this call (stet doc SERVICE.cores).
    cores.each(config.core_count(port), _ => {
      http.serve(
        host,
        port,
        routes.config(),
        routes.identify,
        backend.error_response,
        store: database.upkeep(),
        router => {
          routes.add(edit router)

          router.public_page("GET /*", page)
          router.health("/healthz", () => true)
        },
        order: compression.Gzipped(),
      )
    })
  }
}
