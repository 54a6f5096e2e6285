// A mailbox gets one account, however its address is spelled.
import tasks
import test_tabs { css, open_tab }
import server/scenarios { anonymous, checkpoint, kill, start, wait }
import ./account
import ./helpers {
  addresses, code_to_join, invite, invite_by_form, join_by_form, joined, mailbox_taken, mailed_code,
  mails_nothing, post_join, signed_in, try_to_join,
}
import ./main { play }
import ./people
import ./reset

with scenarios

test "one person can't join again by changing what follows the plus" {
  play(() => {
    _ = joined("eve+1")
    expect try_to_join("eve+2").contains(mailbox_taken)
    expect anonymous().send(Server.account.sign_in("eve+2@example.com", "a-password")) fails _
  })
}

test "only the right code tells that a mailbox is taken" {
  other = each("EVE+2", "eve")
  play(() => {
    _ = joined("eve+1")
    since = checkpoint()
    for code in [none, some(Text("k7qm-2x9d-ht4b"))] {
      (taken, free) = (post_join(other, code), post_join("fay", code))
      expect (taken.status(), taken.body) == (free.status(), free.body)
    }

    expect post_join(other, mailed_code(since, other)).contains(mailbox_taken)
    expect addresses() == ["admin@example.com", "eve+1@example.com"]
    for free in ["e.ve@example.com", "eve@example.org"] { expect try_to_join(free).status() == 200 }
  })
}

test "an address with a plus signs in and gets mail as it was typed" {
  play(() => {
    (_, since) = (joined("eve+1"), checkpoint())
    expect signed_in("eve+1").send(Server.account.my_name()) == "eve+1"
    expect anonymous().send(Server.account.sign_in("eve@example.com", "a-password")) fails _
    anonymous().send(Server.reset.send_link("eve+1@example.com"))
    anonymous().send(Server.reset.set_password(mailed_code(since, "eve+1"), "another-password"))
  })
}

test "the forms for joining and inviting give the reason, even for a disabled account"
    with test_tabs {
  play(() => {
    (_, admin) = (joined("eve+1"), signed_in("admin"))
    admin.send(Server.people.set_disabled("eve+1@example.com", each(false, true)))
    tab = open_tab("/account")
    join_by_form(tab, "eve+2")
    expect tab.has_text(css("form"), mailbox_taken)

    (office, since) = (admin.open_tab("/people"), checkpoint())
    invite_by_form(office, "eve+a+b")
    expect office.has_text(css("form"), mailbox_taken)
    expect mails_nothing(since)
    expect addresses() == ["admin@example.com", "eve+1@example.com"]
  })
}

test "if a mailbox joins twice at once, or joins as it's invited, just one account is made" {
  is_invited = each(false, true)
  play(() => {
    (admin, first_code, second_code) =
      (signed_in("admin"), code_to_join("fay+1"), code_to_join("fay+2"))
    replies = simulate(only: [], () => tasks.map_index(2, i => if i == 0 {
      post_join("fay+1", first_code)
    } else if is_invited {
      admin.post_call(Server.people.invite("Fay", "fay+2@example.com", :applicant))
    } else {
      post_join("fay+2", second_code)
    }))

    expect replies.count(it => it.status() == 200) == 1
    expect replies.count(it => it.contains(mailbox_taken)) == 1
    expect addresses().count(it => it.starts_with("fay")) == 1
  })
}

test "the admin whom the server is started with may share a mailbox, but one who's invited may not" {
  play(() => {
    _ = joined("eve+1")
    kill()
    start(["ADMIN_EMAIL=eve@example.com"])
    inviting = Server.people.invite("Eve", "eve+2@example.com", :admin)
    expect signed_in("eve").post_call(inviting).contains(mailbox_taken)
    expect signed_in("eve+1").send(Server.account.my_name()) == "eve+1"
  })
}

// Each address's mailbox was numbered by hand.
table Spelling      | address: Str          | mailbox: Int {
  plain             | "eve@example.com"     | 1
  tagged            | "eve+1@example.com"   | 1
  in_capitals       | "EVE+2@Example.com"   | 1
  tagged_twice      | "eve+a+b@example.com" | 1
  empty_tag         | "eve+@example.com"    | 1
  dotted            | "e.ve@example.com"    | 2
  dotted_and_tagged | "e.ve+1@example.com"  | 2
  other_domain      | "eve+1@example.org"   | 3
}

type Step = join(Spelling) | invite(Spelling) | withdraw(Spelling)

data Account { spelling: Spelling, is_invited: Bool }

// An address is only mailed five codes in an hour, so the steps are spread out.
test "whoever comes first from a mailbox gets its account, and nobody gets a second" (
  steps: [Step; 8],
) {
  set_time_limit(2m)
  play(() => {
    admin = signed_in("admin")
    var by_mailbox = Map<Int, Account>()
    for step in steps {
      wait(15m, jumps: 1)
      match step {
        :join(spelling) => {
          expect (try_to_join(spelling.address).status() == 200)
            == not by_mailbox.has(spelling.mailbox)
          _ = by_mailbox.get_or_insert(spelling.mailbox, Account { spelling, is_invited: false })
        }
        :invite(spelling) => {
          invitee = Account { spelling, is_invited: true }
          reply = admin.post_call(Server.people.invite("Eve", spelling.address, :applicant))
          expect (reply.status() == 200)
            == (by_mailbox.get_or_insert(spelling.mailbox, invitee) == invitee)
        }
        :withdraw(spelling) => {
          _ = admin.post_call(Server.people.withdraw(spelling.address))
          by_mailbox.retain((_, it) => it != Account { spelling, is_invited: true })
        }
      }

      accounts = admin.send(Server.people.list()).filter(it => it.role is :applicant)
      expect accounts.map(it => it.email).sorted()
        == by_mailbox.values().map(it => Text(it.spelling.address)).sorted()
    }
  })
}
