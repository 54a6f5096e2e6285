// Starts the server, which embeds the built page. Its settings are HOST, PORT, HOSTS, DATA,
// STET_BEHIND_PROXY, ADMIN_EMAIL, ADMIN_PASSWORD and those in mail_settings.stet.

import cores
import settings
import system
import server/backend
import server/built_page
import server/compression
import server/config
import server/earlier_pages
import server/http
import server/members
import server/password_reset
import server/saved_state
import ./case_lists
import ./people
import ./privacy
import ./queues
import ./reminders
import ./roles { Role }
import ./routes
import ./state { database }

// Only the reminder's mail can look up whose a case is.
claim never uses state.State.applicant_to_remind except [reminders.send]

// Only the reminders' job can see when one is due, or drop it while its case stays as it is.
claim never uses state.State.reminder_times except [reminders.enqueue_when_due]
claim never uses state.State.clear_reminder except [reminders.enqueue_when_due]

// Timelines have times of day, and come in the order that they were added. So only code that
// privacy.stet covers can read them, and `has_case_in`, which tells less than the chart does.
claim never uses state.State.timelines except [queues.queue_for, state.State.has_case_in]
claim never uses state.State.timelines_seen_by except [case_lists.list]

// Only an admin can get the permission that it takes to change someone else's account.
claim before members.as_staff(staff) { staff.role >= Role.admin.rank() }
claim never uses members.allowed_by_app

// Any other address has several spellings, and some of those are another mailbox's.
claim before backend.sign_up_with_code(email: address) { address.bytes.is_ascii() }
claim before password_reset.invite(name: address) { address.bytes.is_ascii() }

fn main() {
  system.private_file_modes()  // so that this machine's other users can't read what it saves
  host = settings.host("HOST") else "127.0.0.1"
  port = settings.port("PORT") else 8080
  routes.config().validate(host)  // so that a bad setting stops it before it upgrades the data
  var page = built_page.load()
  with saved_state.Store = database.open(state.store_options) {
    // After a deploy, a returning visitor then downloads only what has changed in the scripts.
    earlier_pages.remember(edit page, database.upload_folder().path)
    people.add_first_admin()

    // Up to four cores serve requests. They share what's provided above, and each has its own
    // copy of anything that's created inside this call (stet doc SERVICE.cores).
    cores.each(config.core_count(port), _ => {
      http.serve(
        host,
        port,
        routes.config(),
        routes.identify,
        backend.error_response,
        store: database.upkeep(),
        router => {
          routes.add(edit router)

          router.public_page("GET /*", page)
          router.health("/healthz", () => true)
        },
        order: compression.Gzipped(),
      )
    })
  }
}
