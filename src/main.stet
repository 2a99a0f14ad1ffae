// Starts the server, which embeds the built page. Its settings are HOST, PORT, HOSTS, DATA,
// STET_BEHIND_PROXY, ADMIN_EMAIL, ADMIN_PASSWORD and those in mail_settings.stet.

import calls
import cores
import settings
import system
import server/backend
import server/built_page
import server/compression
import server/config
import server/earlier_pages
import server/http
import server/private_rows
import server/saved_state
import server/store
import ./access
import ./batches { ShownFish }
import ./independence
import ./notes
import ./people
import ./privacy
import ./routes
import ./rows { Catch, Report }
import ./state { CatchIndexes, database }

// Only access.read_note can look inside a private note, and only two exports can ask it to.
// privacy.stet shows that those give nothing away.
claim never uses private_rows.read_as except [access.read_note]
claim never uses access.read_note except [notes.mine, notes.save]

// A rule in `State.rules` can't see a request, so this says that no mutation, even a later one,
// saves a partner's answer without checking the report that they were shown against the one that it
// saves. The server can't make up what they were shown.
claim before Catches.put(catches, key, saved) {
  saved.answer is :waiting
    or catches.row(key)?.answer == saved.answer
    or any calls.Seen<Report>.check_unchanged(seen, _, _) returned _ { seen.value == saved.report }
    or any calls.Seen<List<ShownFish>>.check_unchanged(batch, _, _) returned _ {
      any shown in batch.value { shown.id == key.1 and shown.report == saved.report }
    }
}

claim before Catches.insert(_, _, saved) { saved.answer is :waiting }
claim never uses calls.Seen.of

type Catches = store.Table<(Text, Text), Catch, store.InMemory, CatchIndexes>

fn main() {
  system.private_file_modes()  // so that this machine's other users can't read what it saves
  host = settings.host("HOST") else "127.0.0.1"
  port = settings.port("PORT") else 8080
  routes.config().validate(host)  // so that a bad setting stops it before it upgrades the data
  var page = built_page.load()
  with saved_state.Store = database.open(state.store_options) {
    // After a deploy, a returning visitor then downloads only what has changed in the scripts.
    earlier_pages.remember(edit page, database.upload_folder().path)
    people.add_first_admin()

    // Up to four cores serve requests. They share what's provided above, and each has its own
    // copy of anything that's created inside this call (stet doc SERVICE.cores).
    cores.each(config.core_count(port), _ => {
      http.serve(
        host,
        port,
        routes.config(),
        routes.identify,
        backend.error_response,
        store: database.upkeep(),
        router => {
          routes.add(edit router)

          router.public_page("GET /*", page)
          router.health("/healthz", () => true)
        },
        order: compression.Gzipped(),
      )
    })
  }
}
