// An invitation lasts only while the admin who last sent it is an active admin.
import tasks
import test_tabs { css }
import server/scenarios { TestClient, anonymous, checkpoint, kill, start, wait }
import ./account { code_mailed_to, signed_in }
import ./addresses { mails_nothing }
import ./mailboxes { try_to_join }
import ./main { play }
import ./people { invited }
import ./reset
import ./roles { Role }

with scenarios

// Returns the code in the link.
fn invite(sender: TestClient, address: Str, role: Role = :applicant) -> Text {
  since = checkpoint()
  sender.send(Server.people.invite("Someone", address, role))
  code_mailed_to(address, since)
}

fn is_accepted(code: Str) -> Bool {
  anonymous().post_call(Server.reset.set_password(code, "a-password")).status() == 200
}

fn role_of(address: Str) -> Role? {
  signed_in("admin").send(Server.people.list()).first_where(it => it.email == address)?.role
}

test "an admin who is disabled or demoted can't come back by an invitation that they sent"
    with test_tabs {
  (removal, restoral) =
    each(("Disable", "Enable"), ("Make moderator", "Make admin"), ("Make applicant", "Make admin"))
  play(() => {
    (admin, rex) = (signed_in("admin"), invited("rex", :admin))
    codes = [invite(rex, "spare@example.org", :admin), invite(rex, "mo@example.org", :moderator)]
    (kims_code, tab) = (invite(admin, "kim@example.org"), admin.open_tab("/people"))
    for action in [removal, restoral] {
      tab.click("Change rex@example.com")
      tab.click(action)
      expect tab.texts(css("tbody tr > :nth-child(2)"))
        == ["admin@example.com", "kim@example.org", "rex@example.com"]
      expect not codes.any(code => is_accepted(code))

      wait(11m)  // since a link isn't sent within ten minutes of the last
      since = checkpoint()
      for address in ["spare@example.org", "mo@example.org"] {
        anonymous().send(Server.reset.send_link(address))
      }

      expect mails_nothing(since)
    }

    expect is_accepted(kims_code)
    expect try_to_join("spare@example.org").status() == 200
    expect role_of("spare@example.org") == :applicant
  })
}

test "an invitation goes with whoever sent it last, even after a restart, unless it's accepted" {
  play(() => {
    (admin, rex) = (signed_in("admin"), invited("rex", :admin))
    expect is_accepted(invite(rex, "lee@example.org", :moderator))
    _ = (invite(rex, "pat@example.org"), invite(admin, "kim@example.org"))
    (pats_code, kims_code) = (invite(admin, "pat@example.org"), invite(rex, "kim@example.org"))
    wait(5s)
    kill()
    start([])
    admin.send(Server.people.set_disabled("rex@example.com", true))
    expect not is_accepted(kims_code) and role_of("kim@example.org") is none
    expect is_accepted(pats_code) and role_of("lee@example.org") == :moderator
  })
}
