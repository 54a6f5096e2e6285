// A mailbox gets one account, however its address is spelled.
import server/scenarios { Reply, anonymous, checkpoint, wait }
import ./account { code_to_join, joined, code_mailed_to, post_join, signed_in }
import ./main { play }
import ./people

with scenarios

test "one person can't join again by changing what follows the plus" {
  play(() => {
    _ = joined("eve+1")
    expect post_join("eve+2", code_to_join("eve+2")).contains("That mailbox already has an account")
    expect anonymous().send(Server.account.sign_in("eve+2@example.com", "a-password")) fails _
  })
}

// Each address's mailbox was numbered by hand.
table Spelling      | address: Str          | mailbox: Int {
  plain             | "eve@example.com"     | 1
  tagged            | "eve+1@example.com"   | 1
  in_capitals       | "EVE+2@Example.com"   | 1
  tagged_twice      | "eve+a+b@example.com" | 1
  empty_tag         | "eve+@example.com"    | 1
  dotted            | "e.ve@example.com"    | 2
  dotted_and_tagged | "e.ve+1@example.com"  | 2
  other_domain      | "eve+1@example.org"   | 3
}

type Step = join(Spelling) | invite(Spelling) | withdraw(Spelling)

data Account { spelling: Spelling, is_invited: Bool }

fn try_to_join(address: Str) -> Reply {
  since = checkpoint()
  anonymous().send(Server.account.join("Eve", address, "a-password", none))
  code = code_mailed_to(address, since)
  anonymous().post_call(Server.account.join("Eve", address, "a-password", code))
}

// An address is only mailed five codes in an hour, so the steps are spread out.
test "whoever comes first from a mailbox gets its account, and nobody gets a second" (
  steps: [Step; 8],
) {
  set_time_limit(2m)
  play(() => {
    admin = signed_in("admin")
    var by_mailbox = Map<Int, Account>()
    for step in steps {
      wait(15m, jumps: 1)
      match step {
        :join(spelling) => {
          expect (try_to_join(spelling.address).status() == 200)
            == not by_mailbox.has(spelling.mailbox)
          _ = by_mailbox.get_or_insert(spelling.mailbox, Account { spelling, is_invited: false })
        }
        :invite(spelling) => {
          invitee = Account { spelling, is_invited: true }
          reply = admin.post_call(Server.people.invite("Eve", spelling.address, :applicant))
          expect (reply.status() == 200)
            == (by_mailbox.get_or_insert(spelling.mailbox, invitee) == invitee)
        }
        :withdraw(spelling) => {
          _ = admin.post_call(Server.people.withdraw(spelling.address))
          by_mailbox.retain((_, it) => it != Account { spelling, is_invited: true })
        }
      }

      accounts = admin.send(Server.people.list()).filter(it => it.role is :applicant)
      expect accounts.map(it => it.email).sorted()
        == by_mailbox.values().map(it => Text(it.spelling.address)).sorted()
    }
  })
}
