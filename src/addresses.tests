// A new account's address is plain ASCII, and its mail goes to the address that was typed.
import test_tabs { BrowserTab, css, open_tab }
import server/scenarios { anonymous, checkpoint, program_is_running, start, wait }
import ./account
import ./helpers {
  addresses, ask_for_code_by_form, invite_by_form, join_by_form, mailbox_taken, mailed_code,
  mails_nothing, not_ascii, sign_in_by_form, signed_in, try_to_join,
}
import ./main { play, play_on }
import ./people

with scenarios

fn join_form() -> BrowserTab {
  tab = open_tab("/account")
  tab.click("Create an account")
  tab
}

// Only a real browser respells a domain. Measuring the form makes the test run in one.
fn shows_reason(tab: BrowserTab) -> Bool {
  tab.has_text(css("form"), not_ascii) and not tab.overflows_horizontally(css("form"))
}

test "an invitation for straße.de isn't mailed to strasse.de" with test_tabs {
  play(() => {
    (tab, since) = (signed_in("admin").open_tab("/people"), checkpoint())
    invite_by_form(tab, "bo@straße.de")
    expect mails_nothing(since) and shows_reason(tab)
    expect addresses() == ["admin@example.com"]

    invite_by_form(tab, "bo@strasse.de")
    _ = mailed_code(since, "bo@strasse.de")
    expect addresses() == ["admin@example.com", "bo@strasse.de"]
  })
}

test "someone whose domain has other letters is told to join by its xn-- spelling" with test_tabs {
  play(() => {
    (tab, since) = (join_form(), checkpoint())
    for typed in ["ann@straße.de", "ann@müller.de"] {
      ask_for_code_by_form(tab, typed)
      expect mails_nothing(since) and shows_reason(tab)
    }

    expect addresses() == ["admin@example.com"]
    ask_for_code_by_form(tab, "ann@xn--mller-kva.de")
    tab.type("Code", mailed_code(since, "ann@xn--mller-kva.de"))
    tab.click("Join")
    tab.click("Sign out")
    tab.visit("/account")
    sign_in_by_form(tab, "ann@xn--mller-kva.de")
    expect tab.is_visible("Signed in as ann")
  })
}

test "the reason fits in the dialog that the header opens, on a phone" with test_tabs {
  play(() => {
    tab = open_tab("/")
    tab.resize(390, 800)
    for button in ["Sign in or join", "Create an account"] { tab.click(button) }
    ask_for_code_by_form(tab, "ann@müller.de")
    expect shows_reason(tab)
  })
}

test "a mailbox can't get more accounts by respelling its domain in direct calls" {
  play(() => {
    (admin, since) = (signed_in("admin"), checkpoint())
    for address in [
      "ann@почта.рф",
      "ann@почта.xn--p1ai",
      "ann@xn--80a1acny.рф",
      "josé@example.com",
      "eve@ｅxample.com",
    ] {
      joining = Server.account.join("Ann", address, "a-password", none)
      expect anonymous().send(joining) fails e and e.message == not_ascii
      inviting = Server.people.invite("Ann", address, :applicant)
      expect admin.send(inviting) fails e and e.message == not_ascii
    }

    expect mails_nothing(since)
    expect try_to_join("ann@xn--80a1acny.xn--p1ai").status() == 200
    expect try_to_join("ANN+1@XN--80A1ACNY.xn--p1ai").contains(mailbox_taken)
    expect addresses() == ["admin@example.com", "ann@xn--80a1acny.xn--p1ai"]
  })
}

fn stops_for(admin_email: Str) -> Bool {
  since = checkpoint()
  start(["ADMIN_EMAIL={admin_email}"])
  wait(5s)
  not program_is_running()
    and since.exit_codes().last() == 2
    and since.was_logged("ADMIN_EMAIL: {not_ascii}")
}

test "a new server stops if it would have to add an admin who couldn't sign in from the page"
    with test_tabs {
  play_on([], () => {
    expect stops_for("admin@müller.de") and stops_for("josé@example.com")
    start(["ADMIN_EMAIL=admin@xn--mller-kva.de"])
    tab = open_tab("/people")
    sign_in_by_form(tab, "admin@xn--mller-kva.de")
    expect tab.count(css("tbody tr")) == 1 and tab.is_visible("admin@xn--mller-kva.de")
  })
}

test "a server that has accounts stops for such an admin too, and adds nobody" {
  play_on([], () => {
    start([])
    wait(5s)
    expect stops_for("admin@müller.de")
    start(["ADMIN_EMAIL=admin@example.com"])
    expect addresses() == ["admin@example.com"]
  })
}

// Browsers, relays and the rules for capitals each make something else of some of these.
table Letter   | text: Str  | is_ascii: Bool {
  plain        | "s"        | true
  capital      | "S"        | true
  digit        | "7"        | true
  sharp_s      | "ß"        | false
  final_sigma  | "ς"        | false
  umlaut       | "ü"        | false
  loose_accent | "e\u{301}" | false
  full_width   | "ｅ"       | false
  kelvin_sign  | "\u{212a}" | false
  ligature     | "ﬁ"        | false
  soft_hyphen  | "\u{ad}"   | false
  joiner       | "\u{200d}" | false
  wide_dot     | "。"       | false
}

test "whatever is typed in either form, mail goes to just that address, or the form says why not"
    with test_tabs {
  set_time_limit(3m)
  is_joining = each(false, true)
  play(() => {
    tab = if is_joining { join_form() } else { signed_in("admin").open_tab("/people") }
    for letter in Letter.all {
      for typed in [
        "a{letter.text}b@{Int(letter)}.example",
        "bo{Int(letter)}@a{letter.text}b.example",
      ] {
        since = checkpoint()
        if is_joining { ask_for_code_by_form(tab, typed) } else { invite_by_form(tab, typed) }
        if not letter.is_ascii {
          expect mails_nothing(since) and shows_reason(tab)
          continue
        }

        _ = mailed_code(since, typed)
        expect since.outgoing_calls("MAIL").map(it => it.text.words().list()[1].lower_ascii())
          == [typed.lower_ascii()]
        if is_joining {
          for button in ["Back", "Create an account"] { tab.click(button) }
        }
      }
    }
  })
}

test "the spaces that a phone puts around an address aren't part of it" with test_tabs {
  play(() => {
    invite_by_form(signed_in("admin").open_tab("/people"), " bo@example.com ")
    join_by_form(open_tab("/account"), " ann@example.com ")
    expect addresses() == ["admin@example.com", "ann@example.com", "bo@example.com"]
  })
}
