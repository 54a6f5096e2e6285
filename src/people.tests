import test_tabs { css }
import server/scenarios { checkpoint, wait }
import ./helpers { invite, invite_by_form, invited, is_accepted, joined, mailed_code, signed_in }
import ./main { play }
import ./people
import ./permits

test "an admin invites someone as a moderator, demotes them, and disables them"
    with scenarios, test_tabs {
  play(() => {
    (office, since) = (signed_in("admin").open_tab("/account"), checkpoint())
    office.click("People")
    invite_by_form(office, "ann", :moderator)
    expect is_accepted(mailed_code(since, "ann"))

    ann = signed_in("ann")
    expect ann.send(Server.permits.manage()).is_empty()
    office.click("Change ann@example.com")
    office.click("Make applicant")
    expect ann.send(Server.permits.manage()) fails e and e.kind is :forbidden
    office.click("Change ann@example.com")
    office.click("Disable")
    expect ann.send(Server.permits.manage()) fails e and e.kind is :signed_out
  })
}

test "an admin can disable another, even the first, but not themselves" with scenarios {
  play(() => {
    (ann, first) = (invited("ann", :admin), signed_in("admin"))
    expect ann.send(Server.people.list()).map(it => it.may_change) == [true, false]
    ann.send(Server.people.set_disabled("admin@example.com", true))
    expect first.send(Server.people.list()) fails e and e.kind is :signed_out
    expect ann.send(Server.people.set_disabled("ann@example.com", true)) fails e
      and e.kind is :forbidden
  })
}

test "a withdrawn invitation frees its address, and can't then remove whoever joins with it"
    with scenarios, test_tabs {
  play(() => {
    (admin, withdrawing) = (signed_in("admin"), Server.people.withdraw("ann@example.com"))
    admin.send(Server.people.invite("ann", "Ann@example.com", :applicant))
    office = admin.open_tab("/people")
    office.click("Change Ann@example.com")
    office.click("Withdraw invitation")
    expect admin.send(withdrawing) fails e and e.kind is :not_found
    _ = joined("ann")
    expect admin.send(withdrawing) fails e and e.code == "in_use"
  })
}

// An id begins with the microsecond in which it was made, in hex. Six digits give about the hour.
test "an admin who comes later isn't sent the time at which an applicant joined" with scenarios {
  play(() => {
    wait(72h)
    _ = joined("ann")
    hour_joined = (checkpoint().at * 1000).hex(14)[..6]
    wait(72h)
    reply = invited("mo", :admin).post_call(Server.people.list())
    expect reply.contains("ann@example.com") and not reply.contains(hour_joined)
  })
}

// Otherwise they could watch an account arrive, or disable it to see which case goes silent.
test "a moderator can't list or change accounts, and gets the same refusal for any address"
    with scenarios {
  play(() => {
    (admin, mo) = (signed_in("admin"), invited("mo", :moderator))
    _ = (joined("ann"), invite(admin, "bo"), invited("cy", :moderator))
    (everyone, refusal) = (admin.send(Server.people.list()), mo.post_call(Server.people.list()))
    expect mo.send(Server.people.list()) fails e and e.kind is :forbidden
    for name in ["admin", "mo", "ann", "ann+1", "bo", "cy", "nobody"] {
      email = "{name}@example.com"
      replies = [
        mo.post_call(Server.people.invite("Someone", email, :applicant)),
        mo.post_call(Server.people.invite("Someone", email, :moderator)),
        mo.post_call(Server.people.withdraw(email)),
        mo.post_call(Server.people.set_role(email, :applicant)),
        mo.post_call(Server.people.set_disabled(email, false)),
        mo.post_call(Server.people.set_disabled(email, true)),
      ]

      for reply in replies { expect reply.status() == 403 and reply.body == refusal.body }
    }

    expect admin.send(Server.people.list()) == everyone
  })
}

test "a moderator has no link to People, and can't open it" with scenarios, test_tabs {
  play(() => {
    tab = invited("mo", :moderator).open_tab("/")
    expect tab.texts(css("nav a")) == ["Queues", "My cases", "Permits"]
    tab.visit("/people")
    expect tab.is_visible("You aren't allowed to do that.")
  })
}
