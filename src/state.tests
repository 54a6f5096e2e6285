// These tests break each rule in `State.rules` on purpose. The mutations never do, so nothing else
// would notice if a rule were weakened or removed.
import ../share/weeks { day }

fn work_permit() -> Permit {
  Permit { office: "Town hall", name: "Work", advice: "", is_open: true }
}

fn noon() -> Moment { day("2027-03-01").start_of_day() + 12h }

fn case_of(applicant_id: Str, permit_id: Str = "work") -> Case {
  Case {
    applicant_id,
    permit_id,
    filed: day("2027-01-06"),
    decided: none,
    confirmed_at: noon(),
    note: "",
    wants_reminders: true,
  }
}

// Ann has the only case, which is for a work permit. The permit "old" is closed, and "odd" has a
// disputed week.
pub fn sample_state() -> State {
  var sample = State {}
  sample.permits.insert("work", work_permit())
  sample.permits.insert("old", Permit { ..work_permit(), name: "Old", is_open: false })
  sample.permits.insert("odd", Permit { ..work_permit(), name: "Odd" })
  sample.disputes.insert(("odd", 7), ())
  sample.cases.insert("1", case_of("ann"))
  sample
}

fn is_allowed(user_id: Str, role: Int = 0, make_edit: fn(edit State)) -> Bool {
  before = sample_state()
  var after = copy before, tx = saved_state.fake_tx(user_id, noon(), role)
  make_edit(edit after)
  saved_state.run_rules(before, after, edit tx)
  tx.broken_rule is none
}

test "only an admin can set someone else's name" {
  expect is_allowed("ann", current => current.names.put("ann", "Ann"))
  expect not is_allowed("bo", current => current.names.put("ann", "Ann"))
  expect not is_allowed("bo", Role.moderator.rank(), current => current.names.put("ann", "Ann"))
  expect is_allowed("bo", Role.admin.rank(), current => current.names.put("ann", "Ann"))
}

test "a new account's address is ASCII" {
  (address, is_ascii) = each(("ann@xn--mller-kva.de", true), ("ann@müller.de", false))
  var after = sample_state(), tx = saved_state.fake_tx("admin", noon(), Role.admin.rank())
  member = members.add_account(edit tx, address, members.no_password(), database)
  after.names.insert(member.id, "Ann")
  saved_state.run_rules(sample_state(), after, edit tx)
  expect (tx.broken_rule is none) == is_ascii
}

test "an invitation's last sender is an active admin" {
  (role, is_disabled) = (each(Role.all), each(false, true))
  var sample = sample_state(), tx = saved_state.fake_tx("admin", noon(), Role.admin.rank())
  rex = members.add_account(edit tx, "rex@example.com", members.no_password(), database).id
  members.set_role(edit tx, rex, role.rank(), members.allowed_by_app(), database)
  if is_disabled {
    members.disable(edit tx, rex, members.allowed_by_app(), database)
  }

  sample.inviters.insert("kim", rex)
  saved_state.run_rules(sample, sample, edit tx)
  expect (tx.broken_rule is none) == (role is :admin and not is_disabled)
}

test "only a moderator changes the list of permits" {
  (id, role) = (each("work", "study"), each(Role.all))
  is_moderator = role is not :applicant
  closed = Permit { ..work_permit(), is_open: false }
  expect is_allowed("bo", role.rank(), db => db.permits.put(id, closed)) == is_moderator
  expect is_allowed("bo", role.rank(), db => db.permits.remove("old")) == is_moderator
}

test "a new or changed name of a permit or an office has no control character" {
  (text, is_plain) = each(("A b", true), ("A\u{0}b", false), ("A\nb", false), ("A\u{9f}", false))
  permit = each(Permit { ..work_permit(), name: text }, Permit { ..work_permit(), office: text })
  id = each("work", "study")
  expect is_allowed("bo", Role.moderator.rank(), db => db.permits.put(id, permit)) == is_plain
}

test "only a moderator marks a week or lifts a mark, and that changes no case" {
  role = each(Role.all)
  is_moderator = role is not :applicant
  expect is_allowed("ann", role.rank(), db => db.disputes.put(("work", 7), ())) == is_moderator
  expect is_allowed("ann", role.rank(), db => db.disputes.remove(("odd", 7))) == is_moderator
  expect not is_allowed("ann", role.rank(), db => {
    db.disputes.put(("work", 7), ())
    db.cases.remove("1")
  })
}

test "only its applicant adds, changes or deletes a case" {
  (who, rank) = (each("ann", "bo", ""), each(Role.all).rank())
  noted = Case { ..case_of("ann"), note: "Desk 2" }
  expect is_allowed(who, rank, db => db.cases.put(each("1", "2"), noted)) == (who == "ann")
  expect is_allowed(who, rank, db => db.cases.remove("1")) == (who == "ann")
  expect not is_allowed(who, rank, db => db.cases.put("1", case_of("bo")))
}

test "nobody files or hears back in the future" {
  (text, has_begun) = each(("2027-03-02", true), ("2027-03-03", false))
  case =
    each(Case { ..case_of("ann"), filed: day(text) }, Case { ..case_of("ann"), decided: day(text) })
  expect is_allowed("ann", db => db.cases.put("1", case)) == has_begun
}

test "nobody is fast-tracked, is asked for papers or sends them in the future" {
  (text, has_begun) = each(("2027-03-02", true), ("2027-03-03", false))
  track_days = each(
    TrackDays { fast_tracked: day(text) },
    TrackDays { asked: day(text) },
    TrackDays { asked: day("2027-02-01"), sent: day(text) },
  )
  expect is_allowed("ann", db => db.cases.put("1", Case { ..case_of("ann"), track_days }))
    == has_begun
}

test "tomorrow begins at 10:00 UTC, which is midnight in Kiribati" {
  expect latest_today(noon() - 2h - 1ms) == day("2027-03-01")
  expect latest_today(noon() - 2h) == day("2027-03-02")
}

// A generated Case can have any dates that its type allows.
test "nobody hears back before they filed" (case: Case) {
  expect (case.decided else case.filed) >= case.filed
}

test "an account has one case for a permit in a filing week" {
  cases = sample_state().cases
  (filed, is_same_week) =
    each(("2027-01-03", false), ("2027-01-04", true), ("2027-01-10", true), ("2027-01-11", false))
  expect cases.has_conflict("2", Case { ..case_of("ann"), filed: day(filed) }) == is_same_week
  expect not cases.has_conflict("2", each(case_of("bo"), case_of("ann", "old")))
}

test "a confirmation has the time at which it was made" {
  case = Case { ..case_of("ann"), confirmed_at: each(noon() + 1s, noon() - 1s) }
  expect not is_allowed("ann", db => db.cases.put("1", case))
}

test "a case is only added or moved to an open permit" {
  expect is_allowed("bo", db => db.cases.put("2", case_of("bo")))
  expect not is_allowed("bo", db => db.cases.put("2", case_of("bo", each("old", "unknown"))))
  expect is_allowed("ann", db => db.cases.put("1", case_of("ann", "odd")))
  expect not is_allowed("ann", db => db.cases.put("1", case_of("ann", each("old", "unknown"))))
}

test "a case that's moved changes in no other way" {
  edited = each(
    Case { ..case_of("ann"), note: "Desk 2" },
    Case { ..case_of("ann"), filed: day("2027-01-07") },
    Case { ..case_of("ann"), wants_reminders: false },
  )
  expect is_allowed("ann", db => db.cases.put("1", edited))
  expect not is_allowed("ann", db => db.cases.put("1", Case { ..edited, permit_id: "odd" }))
}

test "an account has a limited number of cases" {
  count = each(20, 21)
  expect (count == 20) == is_allowed("ann", db => {
    for n in 2..=count {
      db.cases.put("{n}", Case { ..case_of("ann"), filed: Date.from_day_number(7 * n) })
    }
  })
}

test "every case's permit is listed" {
  expect not is_allowed("bo", Role.admin.rank(), db => db.permits.remove("work"))
}

test "every disputed week's permit is listed" {
  expect not is_allowed("bo", Role.admin.rank(), db => db.permits.remove("odd"))
  expect not is_allowed("bo", Role.admin.rank(), db => db.disputes.put(("unknown", 7), ()))
}

test "a reminder that was held up is dropped if the case has been confirmed since" {
  expect sample_state().applicant_to_remind("1", noon() + 24h * 23) == "ann"
  expect sample_state().applicant_to_remind("1", noon() + 1h) is none
}
