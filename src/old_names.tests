// test/before_plain_names is what the last build that took any address or name wrote to a scene's
// disk. It has:
// - The admins admin@example.com, admin@müller.de and rex@example.com.
// - The applicants ann@почта.рф and bo@xn--mller-kva.de.
// - Rex's invitations to spare@example.org, as an admin, and to kim@ſhop.example, with a long "s".
// - "Çalışma" and "ÇALIŞMA" at "Göç İdaresi", with a case of Ann's each, and "Vize" at "GÖÇ
//   İDARESİ".
// - A permit with a NUL in its name, and one with a newline in its name and its office.
import calls { Edit }
import test_tabs { css, open_tab }
import server/scenarios { anonymous, checkpoint, start }
import ./helpers {
  cases_of, is_accepted, listed, mailbox_taken, mailed_code, mails_nothing, no_controls, not_ascii,
  queue_of, sign_in_by_form, signed_in,
}
import ./main { OldData, play_on_old_data }
import ./people
import ./permits { PermitDetails }
import ./queues

with scenarios

const files = embed "../test/before_plain_names/"

// After three days, the server has forgotten the requests' keys, which each scene reuses.
const before_plain_names = OldData { files, opened_after: 72h }

// What was mailed to spare@example.org.
const spare_code = "b0b634debfabf38f90ef520ed7a893cn"

test "an older account whose address isn't ASCII signs in, and has its cases in their own queues" {
  play_on_old_data(before_plain_names, () => {
    queues_of_ann = cases_of(signed_in("ann@почта.рф")).map(case => queue_of(case.permit_id))
    expect queues_of_ann.map(it => Text(it.permit.details.name)) == ["Çalışma", "ÇALIŞMA"]
    expect queues_of_ann.map(queue => queue.piles.sum(it => it.waiting)) == [1, 1]
  })
}

test "a server still starts with an ADMIN_EMAIL that isn't ASCII, if that account is there" {
  play_on_old_data(before_plain_names, () => {
    start(["ADMIN_EMAIL={each("admin@müller.de", "Admin@MÜLLER.de", "ann@почта.рф")}"])
    expect signed_in("admin@müller.de").send(Server.people.list()).size == 7
  })
}

test "someone whose browser respelled their domain as they joined still gets in by typing it"
    with test_tabs {
  play_on_old_data(before_plain_names, () => {
    (tab, since) = (open_tab("/forgot-password"), checkpoint())
    tab.type("Email", "bo@müller.de")
    tab.click("Send a link")
    _ = mailed_code(since, "bo@xn--mller-kva.de")

    tab.visit("/account")
    sign_in_by_form(tab, "bo@müller.de")
    expect tab.is_visible("Signed in as Bo")
  })
}

test "an older invitation stays, and can be accepted, after its sender is disabled" {
  play_on_old_data(before_plain_names, () => {
    signed_in("admin").send(Server.people.set_disabled("rex@example.com", true))
    expect is_accepted(spare_code)
    expect signed_in("spare@example.org").send(Server.people.list()).size == 7
  })
}

test "an older invitation that's sent again goes when that sender is disabled" {
  play_on_old_data(before_plain_names, () => {
    (admin, rex) = (signed_in("admin"), signed_in("rex"))
    rex.send(Server.people.invite("Spare", "spare@example.org", :admin))
    admin.send(Server.people.set_disabled("rex@example.com", true))
    expect admin.send(Server.people.list()).filter(it => it.is_invited).map(it => it.email)
      == ["kim@ſhop.example"]
  })
}

test "an older invitation to an address that isn't ASCII isn't sent again" {
  play_on_old_data(before_plain_names, () => {
    (admin, since) = (signed_in("admin"), checkpoint())
    expect admin.post_call(Server.people.invite("Kim", "kim@ſhop.example", :admin))
      .contains(not_ascii)
    expect mails_nothing(since)
  })
}

// Without its capitals, the long "s" is a plain one.
test "an invitation isn't mailed to an older one's address that only looks like what was typed" {
  play_on_old_data(before_plain_names, () => {
    (admin, since) = (signed_in("admin"), checkpoint())
    inviting = Server.people.invite("Kim", "kim@shop.example", :admin)
    reply = admin.post_call(inviting)
    expect mails_nothing(since) and reply.contains(mailbox_taken)

    admin.send(Server.people.withdraw("kim@ſhop.example"))
    admin.send(inviting)
    _ = mailed_code(since, "kim@shop.example")
  })
}

test "every older permit can be closed from the page, and keeps its name and its office"
    with test_tabs {
  play_on_old_data(before_plain_names, () => {
    (tab, before) =
      (signed_in("admin").open_tab("/permits"), anonymous().send(Server.permits.list()))
    expect before.map(it => Text(it.details.name)).sorted()
      == ["Two\nlines", "Vize", "Work\u{0}", "ÇALIŞMA", "Çalışma"]
    for row in 1..=before.size {
      tab.click(css("tbody tr:nth-child({row}) button", text: "Edit"))
      tab.click("Open to new cases")
      tab.click("Save")
    }

    expect anonymous().send(Server.permits.list()).map(it => it.details)
      == before.map(it => PermitDetails { ..it.details, is_open: false })
  })
}

test "older offices that read alike are one, and an older permit isn't listed again" {
  play_on_old_data(before_plain_names, () => {
    expect anonymous().send(Server.queues.overview()).map(it => it.queues.size) == [3, 2]
    for (name, office) in [
      ("Work", "Town hall"), ("Two lines", "Town hall"), ("VİZE", "Göç İdaresi"),
    ] {
      expect listed(name, office: office) fails e and e.message.contains("already has")
    }
  })
}

test "an older permit keeps a control character only in a name that isn't changed" {
  play_on_old_data(before_plain_names, () => {
    admin = signed_in("admin")
    permit = admin.send(Server.permits.list()).first_where(it => it.details.name == "Two\nlines")
      else panic("no such permit")
    (id, was) = (permit.id, permit.details)
    for changed in [
      PermitDetails { ..was, name: "Three\nlines" },
      PermitDetails { ..was, office: "Town\thall" },
    ] {
      expect admin.send(Server.permits.update(id, Edit.of(was, changed))) fails e
        and e.message == no_controls
    }

    expect listed("Visit", office: was.office) fails e and e.message == no_controls
    mended = PermitDetails { ..was, name: "Two lines" }
    expect admin.send(Server.permits.update(id, Edit.of(was, mended))) == mended
  })
}
