// An invitation ends if it expires, is sent again, or its last sender stops being an active admin.
import tasks
import test_tabs { css }
import server/scenarios { anonymous, checkpoint, kill, start, wait }
import ./helpers {
  addresses, invite, invited, is_accepted, mailbox_taken, mailed_code, mails_nothing, signed_in,
  try_to_join,
}
import ./main { play }
import ./people
import ./reset
import ./roles { Role }

with scenarios

fn role_of(address: Str) -> Role? {
  signed_in("admin").send(Server.people.list()).first_where(it => it.email == address)?.role
}

test "inviting an address again in other capitals replaces its link and its role" with test_tabs {
  play(() => {
    admin = signed_in("admin")
    (_, first_code) = (invite(admin, "Zed"), invite(admin, "eve"))
    second_code = invite(admin, "Eve", :moderator)
    tab = admin.open_tab("/people")
    expect tab.texts(css("tbody tr > :nth-child(2)"))
      == ["admin@example.com", "eve@example.com", "Zed@example.com"]
    expect tab.texts(css("tbody tr > :nth-child(3)")) == ["Admin", "Moderator", "Applicant"]
    expect not is_accepted(first_code) and is_accepted(second_code)
  })
}

test "an invitation that has expired keeps its mailbox until it's withdrawn" {
  play(() => {
    code = invite(signed_in("admin"), "kim")
    wait(24h * 8)
    expect not is_accepted(code)
    expect try_to_join("kim+1").contains(mailbox_taken)
    signed_in("admin").send(Server.people.withdraw("kim@example.com"))
    expect try_to_join("kim+1").status() == 200
    expect addresses() == ["admin@example.com", "kim+1@example.com"]
  })
}

test "an admin who is disabled or demoted can't come back by an invitation that they sent"
    with test_tabs {
  (removal, restoral) =
    each(("Disable", "Enable"), ("Make moderator", "Make admin"), ("Make applicant", "Make admin"))
  play(() => {
    (admin, rex) = (signed_in("admin"), invited("rex", :admin))
    codes = [invite(rex, "spare@example.org", :admin), invite(rex, "mo@example.org", :moderator)]
    (kims_code, tab) = (invite(admin, "kim@example.org"), admin.open_tab("/people"))
    for action in [removal, restoral] {
      tab.click("Change rex@example.com")
      tab.click(action)
      expect tab.texts(css("tbody tr > :nth-child(2)"))
        == ["admin@example.com", "kim@example.org", "rex@example.com"]
      expect not codes.any(code => is_accepted(code))

      wait(11m)  // since a link isn't sent within ten minutes of the last
      since = checkpoint()
      for address in ["spare@example.org", "mo@example.org"] {
        anonymous().send(Server.reset.send_link(address))
      }

      expect mails_nothing(since)
    }

    expect is_accepted(kims_code)
    expect try_to_join("spare@example.org").status() == 200
    expect role_of("spare@example.org") == :applicant
  })
}

test "an invitation goes with whoever sent it last, even after a restart, unless it's accepted" {
  play(() => {
    (admin, rex) = (signed_in("admin"), invited("rex", :admin))
    expect is_accepted(invite(rex, "lee@example.org", :moderator))
    _ = (invite(rex, "pat@example.org"), invite(admin, "kim@example.org"))
    (pats_code, kims_code) = (invite(admin, "pat@example.org"), invite(rex, "kim@example.org"))
    wait(5s)
    kill()
    start([])
    admin.send(Server.people.set_disabled("rex@example.com", true))
    expect not is_accepted(kims_code) and role_of("kim@example.org") is none
    expect is_accepted(pats_code) and role_of("lee@example.org") == :moderator
  })
}

test "a new link that an invitee asked for goes with their invitation's sender too" {
  play(() => {
    first_code = invite(invited("rex", :admin), "pat")
    wait(11m)
    since = checkpoint()
    anonymous().send(Server.reset.send_link("pat@example.com"))
    code = mailed_code(since, "pat")
    signed_in("admin").send(Server.people.set_disabled("rex@example.com", true))
    expect code != first_code and not is_accepted(code)
    expect addresses() == ["admin@example.com", "rex@example.com"]
  })
}

test "an invitation that's sent just as its sender is removed doesn't outlast them" {
  is_disabled = each(false, true)
  play(() => {
    (admin, rex) = (signed_in("admin"), invited("rex", :admin))
    replies = simulate(only: [], () => tasks.map_index(2, i => if i == 0 {
      rex.post_call(Server.people.invite("Rex", "spare@example.org", :admin))
    } else if is_disabled {
      admin.post_call(Server.people.set_disabled("rex@example.com", true))
    } else {
      admin.post_call(Server.people.set_role("rex@example.com", :moderator))
    }))

    expect replies[1].status() == 200 and role_of("spare@example.org") is none
  })
}

test "an invitation that's accepted just as its sender is disabled either counts or is gone" {
  play(() => {
    admin = signed_in("admin")
    code = invite(invited("rex", :admin), "lee@example.org", :moderator)
    disabling = Server.people.set_disabled("rex@example.com", true)
    succeeded = simulate(only: [], () => tasks.map_index(2, i => {
      if i == 0 { is_accepted(code) } else { admin.post_call(disabling).status() == 200 }
    }))

    expect succeeded[1] and (role_of("lee@example.org") == :moderator) == succeeded[0]
  })
}

type Who = admin | rex | lee | pat

fn Who.address(self) -> Text { "{@name}@example.com" }

type Act = invite(Role) | accept | withdraw | give(Role) | disable | enable | restart

// `by` picks one of whoever is an active admin by then.
data Step { by: u8, act: Act, whom: Who }

// An account has a sender until its invitation is accepted.
data Account { role: Role, is_disabled: Bool = false, sender: Who? = none, has_link: Bool = false }

fn Account.is_active_admin(self) -> Bool {
  @role is :admin and not @is_disabled and @sender is none
}

// Takes the step on the server and in the model. `codes` has the last link that each person was
// sent.
fn take_step(step: Step, edit model: Map<Who, Account>, edit codes: Map<Who, Text>) {
  admins = Who.all.filter(it => model.get(it)?.is_active_admin() == true)
  (actor, whom) = (admins[Int(step.by) % admins.size], step.whom)
  if actor == whom { return }

  (client, was) = (signed_in(actor.name), copy model.get(whom))
  match step.act {
    :invite(role) => if was is none or (was?.sender is not none and was?.is_disabled == false) {
      codes[whom] = invite(client, whom.address(), role)
      model[whom] = Account { role, sender: actor, has_link: true }
    }
    :accept => if codes.get(whom) is some(code) {
      expect is_accepted(code) == (was?.has_link == true)
      if was is some(account) and account.has_link { model[whom] = Account { role: account.role } }
    }
    :withdraw => if was?.sender is not none {
      client.send(Server.people.withdraw(whom.address()))
      _ = model.swap_remove(whom)
    }
    :give(role) => if was is some(account) {
      client.send(Server.people.set_role(whom.address(), role))
      model[whom] = Account { ..account, role }
    }
    :disable | :enable => if was is some(account) {
      is_disabled = step.act is :disable
      client.send(Server.people.set_disabled(whom.address(), is_disabled))
      model[whom] = Account {
        ..account,
        is_disabled,
        has_link: account.has_link and not is_disabled,
      }
    }
    :restart => {
      kill()
      start([])
    }
  }
}

test "whatever admins do, just the invitations whose last sender has stayed an active admin are left" (
  steps: [Step; 12],
) {
  set_time_limit(2m)
  play(() => {
    (admin, rex) = (signed_in("admin"), invited("rex", :admin))
    var codes = Map<Who, Text>(), model = Map<Who, Account>()
    for who in [Who.admin, :rex] { model[who] = Account { role: :admin } }
    for (who, sender, client) in [(Who.lee, Who.admin, admin), (Who.pat, Who.rex, rex)] {
      codes[who] = invite(client, who.address(), :admin)
      model[who] = Account { role: :admin, sender, has_link: true }
    }

    for step in steps {
      wait(1m, jumps: 1)
      take_step(step, edit model, edit codes)
      admins = Who.all.filter(it => model.get(it)?.is_active_admin() == true)
      model.retain((_, it) => it.sender is not some(sender) or admins.has(sender))

      listed = signed_in(admins[0].name).send(Server.people.list())
      expect listed.map(it => (it.email, it.role.name, it.is_disabled, it.is_invited))
        == model
          .map((who, it) => (who.address(), it.role.name, it.is_disabled, it.sender is not none))
          .sorted()
    }

    for who, code in codes {
      expect is_accepted(code) == (model.get(who)?.has_link == true)
    }
  })
}
