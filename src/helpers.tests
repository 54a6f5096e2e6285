// Every helper that more than one file of scenes uses. main.tests starts the server, and town.tests
// builds a queue to play with.
//
// `Server.FILE.NAME(…)` makes the call that the page would. A client's `send` sends it and returns
// the result, or fails as it would on the page. `post_call` returns the whole reply.
import test_tabs { BrowserTab }
import server/scenarios {
  Checkpoint, OutgoingCall, Reply, TestClient, anonymous, as_user, becomes_true, checkpoint,
  consistently, last_as_reply,
}
import ./account
import ./people
import ./reset
import ./roles { Role }

// ## People
// `who` is a whole address, or a name such as "ann", which stands for ann@example.com.

fn address_of(who: Str) -> Text {
  if who.has('@') { who } else { "{who}@example.com" }
}

fn name_of(who: Str) -> Str { who.cut('@').0 }

// The settings in main.tests add an admin, who is `signed_in("admin")`.
pub fn signed_in(who: Str) -> TestClient {
  signing_in = Server.account.sign_in(address_of(who), "a-password")
  as_user(name_of(who)).with_login(anonymous().post_call(signing_in))
}

pub fn sign_in_by_form(tab: BrowserTab, who: Str, password: Str = "a-password") {
  tab.type("Email", address_of(who))
  tab.type("Password", password)
  tab.click("Sign in")
}

// Every account's address, as People lists them.
pub fn addresses() -> List<Text> {
  signed_in("admin").send(Server.people.list()).map(it => it.email)
}

// ## Joining

pub fn post_join(who: Str, code: Text?) -> Reply {
  anonymous().post_call(Server.account.join(name_of(who), address_of(who), "a-password", code))
}

pub fn code_to_join(who: Str) -> Text {
  since = checkpoint()
  expect post_join(who, none).status() == 200
  mailed_code(since, who)
}

pub fn try_to_join(who: Str) -> Reply { post_join(who, code_to_join(who)) }
pub fn joined(who: Str) -> TestClient { as_user(name_of(who)).with_login(try_to_join(who)) }

// Sends the form for joining, which has to be open, and stops before the code.
pub fn ask_for_code_by_form(tab: BrowserTab, who: Str) {
  tab.type("Email", address_of(who))
  tab.type("Name", name_of(who))
  tab.type("Password", "a-password")
  tab.click("Join")
}

pub fn join_by_form(tab: BrowserTab, who: Str) {
  since = checkpoint()
  tab.click("Create an account")
  ask_for_code_by_form(tab, who)
  tab.type("Code", mailed_code(since, who.trim()))
  tab.click("Join")
}

// ## Inviting

// Returns the code in the link.
pub fn invite(sender: TestClient, who: Str, role: Role = :applicant) -> Text {
  since = checkpoint()
  sender.send(Server.people.invite(name_of(who), address_of(who), role))
  mailed_code(since, who)
}

pub fn invite_by_form(tab: BrowserTab, who: Str, role: Role? = none) {
  tab.type("Their name", name_of(who))
  tab.type("Their email", address_of(who))
  if role is some(chosen) { tab.type("Their role", chosen.name) }
  tab.click("Invite")
}

// Uses a link to choose a password, and returns whether that worked.
pub fn is_accepted(code: Str) -> Bool {
  anonymous().post_call(Server.reset.set_password(code, "a-password")).status() == 200
}

// Returns someone who has accepted an invitation from the first admin.
pub fn invited(who: Str, role: Role = :applicant) -> TestClient {
  expect is_accepted(invite(signed_in("admin"), who, role))
  signed_in(who)
}

// ## Mail

// A code goes to an address in small letters, and an invitation to the address as it was typed.
fn mail_to(since: Checkpoint, who: Str) -> List<OutgoingCall> {
  since.outgoing_calls("MAIL")
    .filter(mail => mail.text.words().list()[1].equals_no_case_ascii(address_of(who)))
}

pub fn mail_count(since: Checkpoint, who: Str) -> Int { mail_to(since, who).size }

pub fn mails_nothing(since: Checkpoint) -> Bool {
  consistently(20s, () => since.outgoing_calls("MAIL").is_empty())
}

// Waits for mail to them. The newest starts with the code, or with a link that ends in it.
pub fn mailed_code(since: Checkpoint, who: Str) -> Text {
  expect becomes_true(20s, () => mail_count(since, who) > 0)
  line = copy last_as_reply(mail_to(since, who)).body.lines()[0]
  Text(line.cut('#').1 else line)
}

// ## Reasons for a refusal
// They're written out again here, so that a change to the server's words fails a test.

pub const not_ascii = "An email address has to be plain ASCII. A domain with other letters can be given in its “xn--” spelling."
pub const mailbox_taken = "That mailbox already has an account or an invitation."
