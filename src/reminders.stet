// Mails an applicant a week before their case would go silent.
import error
import smtp
import server/backend
import server/jobs
import server/mail
import server/saved_state { Tx }
import ../share/timeline { remind_after, silent_after }
import ./mail_settings
import ./state { State, database }

// Each job holds a case's id.
data Reminders {}

Reminders is jobs.Queue { name = "reminders" }

pub fn add_jobs(edit router: backend.Router) {
  router.background(() => enqueue_when_due())
  router.background(
    () => Reminders {}.run_calls(database, :one_peer, job => send(job.value), options: retries())
  )
}

// While the relay is down, a reminder is worth trying until its case goes silent.
fn retries() -> jobs.Options {
  jobs.Options { give_up: :after(silent_after - remind_after) }
}

pub fn enqueue_when_due() { jobs.when_due(database, db => db.reminder_times(), enqueue) }

fn enqueue(edit db: State, edit tx: Tx, case_id: Str) {
  db.clear_reminder(case_id)
  Reminders {}.add(edit tx, "applicants", case_id)
}

// The case is read at each try, since it may have been confirmed, decided or deleted meanwhile.
pub fn send(case_id: Str) {
  applicant_id = database.state().applicant_to_remind(case_id, Clock.now()) else return
  applicant = database.members().get(applicant_id) else return
  if applicant.disabled { return }

  address = smtp.Address.parse_international(applicant.name)
    else fail jobs.give_up(error.other("bad address"))
  mailer = mail_settings.mailer()
  message = smtp.Mail {
    sender: smtp.Mailbox { name: "Whose Application Is Next", address: mailer.sender },
    to: [smtp.Mailbox { name: "", address }],
    subject: "Are you still waiting?",
    text: body(mail_settings.site_url()),
  }

  with mail.Transport = mailer.relay { jobs.require_sent(mail.try_send("", message)) }
}

// It names no permit or date, since others may read a person's mail.
fn body(site_url: Href) -> Text {
  link: Href = "{site_url}/cases"
  """
    It's over three weeks since you confirmed one of your cases. After thirty days it goes silent,
    and stops counting. Please say whether you're still waiting, or have heard back:

    {link}

    To stop these reminders, edit the case there.
    """
}
