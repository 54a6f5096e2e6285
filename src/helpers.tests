// Every helper that more than one file of scenes uses. main.tests starts the server, and town.tests
// builds a queue to play with.
//
// `Server.FILE.NAME(…)` makes the call that the page would. A client's `send` sends it and returns
// the result, or fails as it would on the page. `post_call` returns the whole reply.
import calls { Edit }
import test_tabs { BrowserTab, css }
import server/scenarios {
  Checkpoint, OutgoingCall, Reply, TestClient, anonymous, as_user, becomes_true, checkpoint,
  consistently, last_as_reply,
}
import ../share/tracks { News, TrackDays }
import ../share/weeks { day }
import ./account
import ./cases { CaseDetails, OwnCase }
import ./my_cases { MyCase }
import ./people
import ./permits { ListedPermit, PermitDetails }
import ./queues { Queue }
import ./reset
import ./roles { Role }

// ## People
// `who` is a whole address, or a name such as "ann", which stands for ann@example.com.

fn address_of(who: Str) -> Text {
  if who.has('@') { who } else { "{who}@example.com" }
}

fn name_of(who: Str) -> Str { who.cut('@').0 }

// The settings in main.tests add an admin, who is `signed_in("admin")`.
pub fn signed_in(who: Str) -> TestClient {
  signing_in = Server.account.sign_in(address_of(who), "a-password")
  as_user(name_of(who)).with_login(anonymous().post_call(signing_in))
}

pub fn sign_in_by_form(tab: BrowserTab, who: Str, password: Str = "a-password") {
  tab.type("Email", address_of(who))
  tab.type("Password", password)
  tab.click("Sign in")
}

// Every account's address, as People lists them.
pub fn addresses() -> List<Text> {
  signed_in("admin").send(Server.people.list()).map(it => it.email)
}

// ## Joining

pub fn post_join(who: Str, code: Text?) -> Reply {
  anonymous().post_call(Server.account.join(name_of(who), address_of(who), "a-password", code))
}

pub fn code_to_join(who: Str) -> Text {
  since = checkpoint()
  expect post_join(who, none).status() == 200
  mailed_code(since, who)
}

pub fn try_to_join(who: Str) -> Reply { post_join(who, code_to_join(who)) }
pub fn joined(who: Str) -> TestClient { as_user(name_of(who)).with_login(try_to_join(who)) }

// Sends the form for joining, which has to be open, and stops before the code.
pub fn ask_for_code_by_form(tab: BrowserTab, who: Str) {
  tab.type("Email", address_of(who))
  tab.type("Name", name_of(who))
  tab.type("Password", "a-password")
  tab.click("Join")
}

pub fn join_by_form(tab: BrowserTab, who: Str) {
  since = checkpoint()
  tab.click("Create an account")
  ask_for_code_by_form(tab, who)
  tab.type("Code", mailed_code(since, who.trim()))
  tab.click("Join")
}

// ## Inviting

// Returns the code in the link.
pub fn invite(sender: TestClient, who: Str, role: Role = :applicant) -> Text {
  since = checkpoint()
  sender.send(Server.people.invite(name_of(who), address_of(who), role))
  mailed_code(since, who)
}

pub fn invite_by_form(tab: BrowserTab, who: Str, role: Role? = none) {
  tab.type("Their name", name_of(who))
  tab.type("Their email", address_of(who))
  if role is some(chosen) { tab.type("Their role", chosen.name) }
  tab.click("Invite")
}

// Uses a link to choose a password, and returns whether that worked.
pub fn is_accepted(code: Str) -> Bool {
  anonymous().post_call(Server.reset.set_password(code, "a-password")).status() == 200
}

// Returns someone who has accepted an invitation from the first admin.
pub fn invited(who: Str, role: Role = :applicant) -> TestClient {
  expect is_accepted(invite(signed_in("admin"), who, role))
  signed_in(who)
}

// ## Mail

// A code goes to an address in small letters, and an invitation to the address as it was typed.
fn mail_to(since: Checkpoint, who: Str) -> List<OutgoingCall> {
  since.outgoing_calls("MAIL")
    .filter(mail => mail.text.words().list()[1].equals_no_case_ascii(address_of(who)))
}

pub fn mail_count(since: Checkpoint, who: Str) -> Int { mail_to(since, who).size }

pub fn mails_nothing(since: Checkpoint) -> Bool {
  consistently(20s, () => since.outgoing_calls("MAIL").is_empty())
}

// Waits for mail to them. The newest starts with the code, or with a link that ends in it.
pub fn mailed_code(since: Checkpoint, who: Str) -> Text {
  expect becomes_true(20s, () => mail_count(since, who) > 0)
  line = copy last_as_reply(mail_to(since, who)).body.lines()[0]
  Text(line.cut('#').1 else line)
}

// ## Permits

// Has the admin list a permit, and returns its id.
pub fn listed(name: Str, office: Str = "Town hall", advice: Str = "Write to room 4.") -> Text {
  signed_in("admin").send(Server.permits.add(PermitDetails { office, name, advice }))
}

// A permit that has another office, and other advice.
pub fn list_study() -> Text {
  listed("Study", office: "University", advice: "Call the registrar.")
}

pub fn list_by_form(tab: BrowserTab, office: Str, name: Str) {
  tab.click("List a permit")
  tab.type("Office that handles it", office)
  tab.type("Kind of permit", name)
  tab.click("List it")
}

pub fn first_permit() -> ListedPermit {
  copy signed_in("admin").send(Server.permits.manage())[0].permit
}

pub fn close(permit_id: Str) {
  admin = signed_in("admin")
  open = admin.send(Server.permits.one(permit_id)).details
  closed = PermitDetails { ..open, is_open: false }
  _ = admin.send(Server.permits.update(permit_id, Edit.of(open, closed)))
}

// The queue as a visitor gets it.
pub fn queue_of(permit_id: Str) -> Queue { anonymous().send(Server.queues.one(permit_id)) }

// ## Cases
// Days are written as in "2027-01-06". `filed` also picks out one of an applicant's cases.

pub fn dates(filed: Str, decided: Str? = none) -> CaseDetails {
  CaseDetails { filed: day(filed), decided: decided.map(text => day(text)) }
}

// Adds a case, and returns its id.
pub fn file(applicant: TestClient, permit_id: Str, filed: Str, decided: Str? = none) -> Text {
  applicant.send(Server.cases.add(permit_id, dates(filed, decided)))
}

// They're filed on the first of each month up to October, in 2025 and 2026.
pub fn file_twenty(applicant: TestClient, permit_id: Str) {
  for month in 1..=10 {
    for year in [2025, 2026] {
      _ = file(applicant, permit_id, "{year}-{month.zero_pad(2)}-01")
    }
  }
}

pub fn cases_of(applicant: TestClient) -> List<OwnCase> {
  applicant.send(Server.my_cases.list()).map(mine => mine.case)
}

pub fn case_filed(applicant: TestClient, filed: Str) -> MyCase {
  applicant.send(Server.my_cases.list()).first_where(it => it.case.details.filed == day(filed))
    else panic("no such case")
}

pub fn correct(applicant: TestClient, case: OwnCase, details: CaseDetails) {
  _ = applicant.send(Server.cases.correct(case.id, Edit.of(case.details, details)))
}

pub fn correct_days(applicant: TestClient, filed: Str, track_days: TrackDays) {
  case = case_filed(applicant, filed).case
  correct(applicant, case, CaseDetails { ..case.details, track_days })
}

pub fn record(applicant: TestClient, filed: Str, news: News, on: Str) {
  applicant.send(Server.cases.record_news(case_filed(applicant, filed).case.id, news, day(on)))
}

// `card` has to match just one of the cards.
pub fn record_on_card(tab: BrowserTab, card: Str, news: Str, on: Str) {
  tab.click(css("{card} button", text: "Other news"))
  tab.click(news)
  tab.type(css("dialog input"), on)
  tab.click("Record it")
}

pub fn move(applicant: TestClient, filed: Str, permit_id: Str) {
  _ = applicant.send(Server.cases.move(case_filed(applicant, filed).case.id, permit_id))
}

// ## Reasons for a refusal
// They're written out again here, so that a change to the server's words fails a test.

pub const not_ascii = "An email address has to be plain ASCII. A domain with other letters can be given in its “xn--” spelling."
pub const mailbox_taken = "That mailbox already has an account or an invitation."
pub const no_controls = "A name can't have a control character, such as a tab or a line break."
