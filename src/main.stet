// Starts the server, which embeds the built page. Its settings are HOST, PORT, HOSTS, DATA,
// STET_BEHIND_PROXY, ADMIN_EMAIL, ADMIN_PASSWORD and those in mail_settings.stet.

import calls { Seen }
import cores
import settings
import system
import server/backend
import server/built_page
import server/compression
import server/config
import server/earlier_pages
import server/http
import server/private_rows
import server/saved_state
import server/store
import ./access
import ./doorway { Doorway }
import ./officiating_specs { has_same_play, is_on_screen }
import ./people
import ./routes
import ./state { Match, MatchIndexes, database }

// Nothing uses these, so they're imported to have them proved.
import ./board_proofs
import ./move_proofs
import ./privacy_proofs
import ./rebound_proofs

// A roster can only be read through access.roster, which takes a member who has been let in. The
// invariants look inside one too, but can only refuse a change.
claim never uses private_rows.read_as except [access.roster, state.State.invariants]

type Matches = store.Table<Text, Match, store.InMemory, MatchIndexes>

// No step changes answers, challenges or a result from a screen that's out of date. This is proved
// of every write to a match, whichever step makes it. `State.rules` can't see what a screen sent.
// If a new step breaks the proof, even with a message about tasks, have it call `save_if_seen`.
claim before Matches.put(matches, id, now) {
  if matches.row(id) is some(was) { has_same_play(was, now) or is_on_screen(was) }
}

claim before Matches.remove(matches, id) {
  if matches.row(id) is some(was) { is_on_screen(was) }
}

// Only a screen can say what it saw.
claim never uses Seen.of

fn main() {
  system.private_file_modes()  // so that this machine's other users can't read what it saves
  host = settings.host("HOST") else "127.0.0.1"
  port = settings.port("PORT") else 8080
  routes.config().validate(host)  // so that a bad setting stops it before it upgrades the data
  var page = built_page.load()
  with saved_state.Store = database.open(state.store_options) {
    // After a deploy, a returning visitor then downloads only what has changed in the scripts.
    earlier_pages.remember(edit page, database.upload_folder().path)
    people.add_first_admin()

    // Up to four cores serve requests. They share what's provided above, and each has its own
    // copy of anything that's created inside this call (stet doc SERVICE.cores).
    cores.each(config.core_count(port), _ => {
      http.serve(
        host,
        port,
        routes.config(),
        routes.identify,
        backend.error_response,
        store: database.upkeep(),
        router => {
          routes.add(edit router)

          router.public_page("GET /*", page)
          router.health("/healthz", () => true)
        },
        order: compression.Gzipped(Doorway {}),
      )
    })
  }
}
