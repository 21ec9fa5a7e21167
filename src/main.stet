// Starts the server, which embeds the built page. Its settings are HOST, PORT, HOSTS, DATA,
// STET_BEHIND_PROXY, ADMIN_EMAIL, ADMIN_PASSWORD and those in mail_settings.stet.

import cores
import settings
import system
import server/backend
import server/built_page
import server/compression
import server/config
import server/earlier_pages
import server/http
import server/members
import server/password_reset
import server/private_rows
import server/saved_state
import ./access
import ./holders
import ./people
import ./privacy
import ./routes
import ./state { database }

// Evidence and loans can only be read by their holder, by staff, and by the rules, which show them
// to nobody.
claim never uses private_rows.read_as except [
  access.own_folder,
  access.folder_at_desk,
  access.loan_at_desk,
  access.borrowers_folder,
  access.evidence_to_change,
  state.State.rules,
  state.State.invariants,
]

// Every account has a card. A rule covers one that's made by its own holder, and these are the only
// functions that invite someone else. Each claims which card or account its link opens.
claim never uses members.add_account except [password_reset.invite]

claim never uses password_reset.invite except [
  people.Invitation.save,
  people.NewLink.save,
  holders.OnlineAccess.save,
]

// Nobody takes over a card by way of its account, which the rules can't see. Staff can't set a
// password or an address. An account that has been used is only removed by a take-back, which
// claims that a head librarian made it and that the card lists it.
claim never uses members.set_password except [password_reset.finish]
claim never uses members.set_name
claim never uses members.remove_account except [members.withdraw_invitation, holders.take_back]

fn main() {
  system.private_file_modes()  // so that this machine's other users can't read what it saves
  host = settings.host("HOST") else "127.0.0.1"
  port = settings.port("PORT") else 8080
  routes.config().validate(host)  // so that a bad setting stops it before it upgrades the data
  var page = built_page.load()
  with saved_state.Store = database.open(state.store_options) {
    // After a deploy, a returning visitor then downloads only what has changed in the scripts.
    earlier_pages.remember(edit page, database.upload_folder().path)
    people.add_first_head_librarian()

    // Up to four cores serve requests. They share what's provided above, and each has its own
    // copy of anything that's created inside this call (stet doc SERVICE.cores).
    cores.each(config.core_count(port), _ => {
      http.serve(
        host,
        port,
        routes.config(),
        routes.identify,
        backend.error_response,
        store: database.upkeep(),
        router => {
          routes.add(edit router)

          router.public_page("GET /*", page)
          router.health("/healthz", () => true)
        },
        order: compression.Gzipped(),
      )
    })
  }
}
