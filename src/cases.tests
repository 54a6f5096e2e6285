// A scene starts on Monday, March 1, 2027, just after 09:00 UTC.
import server/scenarios { anonymous, wait }
import ../share/weeks { day }
import ./helpers {
  cases_of, close, dates, file, file_twenty, first_permit, joined, listed, signed_in,
}
import ./main { play }
import ./permits

with scenarios

test "an applicant adds a case, records its decision, corrects it and deletes it" {
  play(() => {
    (ann, permit_id) = (joined("ann"), listed("Work"))
    id = file(ann, permit_id, "2027-01-06")
    ann.send(Server.cases.record_decision(id, day("2027-02-26")))
    recorded = dates("2027-01-06", "2027-02-26")
    expect cases_of(ann) == [OwnCase { id, permit_id, details: recorded }]

    corrected = CaseDetails { ..dates("2027-01-07", "2027-02-25"), note: "Desk 2" }
    _ = ann.send(Server.cases.correct(id, Edit.of(recorded, corrected)))
    expect cases_of(ann) == [OwnCase { id, permit_id, details: corrected }]
    ann.send(Server.cases.delete(Seen.of(cases_of(ann)[0])))
    expect cases_of(ann).is_empty()
  })
}

test "nobody else can touch a case, not even the admin" {
  play(() => {
    ann = joined("ann")
    id = file(ann, listed("Work"), "2027-01-06")
    case = copy cases_of(ann)[0]
    change = Edit.of(case.details, dates("2027-01-07"))
    for other in [joined("bo"), signed_in("admin")] {
      expect cases_of(other).is_empty()
      expect other.send(Server.cases.confirm(id)) fails e and e.kind is :not_found
      expect other.send(Server.cases.record_decision(id, day("2027-02-01"))) fails e
        and e.kind is :not_found
      expect other.send(Server.cases.correct(id, change)) fails e and e.kind is :not_found
      expect other.send(Server.cases.delete(Seen.of(case))) fails e and e.kind is :not_found
    }

    expect anonymous().send(Server.cases.confirm(id)) fails e and e.kind is :signed_out
    expect cases_of(ann) == [case]
  })
}

test "dates that can't be right are refused, in a new case and in a correction" {
  play(() => {
    (ann, work) = (joined("ann"), listed("Work"))
    (id, _) = (file(ann, work, "2026-12-01"), file(ann, work, "2026-11-02"))
    mistakes = [
      (dates("2027-03-02"), "you filed can't be in the future"),
      (dates("9999-12-31"), "you filed can't be in the future"),
      (dates("2027-01-06", "2027-03-02"), "you heard back can't be in the future"),
      (dates("2027-01-06", "2027-01-05"), "before you filed"),
      (dates("2017-03-01"), "Check the year"),
      (dates("0000-01-01"), "Check the year"),
      (dates("2026-11-08"), "in that week"),
    ]

    for (details, reason) in mistakes {
      change = Edit.of(dates("2026-12-01"), details)
      expect ann.send(Server.cases.add(work, details)) fails e and e.message.contains(reason)
      expect ann.send(Server.cases.correct(id, change)) fails e and e.message.contains(reason)
    }

    for wrong in ["2026-11-30", "2027-03-02"] {
      expect ann.send(Server.cases.record_decision(id, day(wrong))) fails e and e.kind is :invalid
    }
  })
}

test "a week that's taken has one reason for a new case, and another for a move" {
  play(() => {
    (ann, work) = (joined("ann"), listed("Work"))
    (_, id) = (file(ann, work, "2027-01-06"), file(ann, listed("Study"), "2027-01-07"))
    expect file(ann, work, "2027-01-08") fails e
      and e.message
        == "You already have a case for this permit in that week. Applications that you filed together count as one."
    expect ann.send(Server.cases.move(id, work)) fails e
      and e.message
        == "You already have a case for that permit, filed in the same week as this one. Applications that you filed together count as one."
  })
}

test "of two mistakes in a new case, the same one is always given" {
  play(() => {
    (ann, work) = (joined("ann"), listed("Work"))
    _ = file(ann, work, "2027-01-06")
    for (filed, decided, reason) in [
      ("2027-03-10", "2027-03-05", "The day you filed can't be in the future."),
      ("2027-01-08", "2027-01-05", "You can't have heard back before you filed."),
      ("2016-01-08", "2027-03-05", "The day you heard back can't be in the future."),
    ] {
      expect file(ann, work, filed, decided) fails e and e.message == reason
    }
  })
}

test "a day can be entered once it has begun anywhere" {
  play(() => {
    (ann, work) = (joined("ann"), listed("Work"))
    wait(59m)
    expect file(ann, work, "2027-03-02") fails e and e.message.contains("in the future")
    wait(1m)
    _ = file(ann, work, "2027-03-02", "2027-03-02")
    expect cases_of(ann).size == 1
  })
}

test "a filing date can be a day short of ten years back, and its case can be edited after that" {
  play(() => {
    ann = joined("ann")
    id = file(ann, listed("Work"), "2017-03-02")
    wait(48h)
    decided = dates("2017-03-02", "2027-03-03")
    expect ann.send(Server.cases.correct(id, Edit.of(dates("2017-03-02"), decided))) == decided
  })
}

test "a screen that's out of date can't confirm, decide or delete a case that has been decided" {
  play(() => {
    ann = joined("ann")
    id = file(ann, listed("Work"), "2027-01-06")
    seen = copy cases_of(ann)[0]
    ann.send(Server.cases.record_decision(id, day("2027-02-26")))
    expect ann.send(Server.cases.confirm(id)) fails e and e.message.contains("already recorded")
    expect ann.send(Server.cases.record_decision(id, day("2027-02-27"))) fails e
      and e.message.contains("already recorded")
    expect ann.send(Server.cases.delete(Seen.of(seen))) fails e and e.code == "changed_elsewhere"
    expect cases_of(ann)[0].details.decided == day("2027-02-26")
  })
}

test "an account has at most twenty cases" {
  play(() => {
    (ann, work) = (joined("ann"), listed("Work"))
    file_twenty(ann, work)
    expect file(ann, work, "2027-01-06") fails e and e.message.contains("already have 20 cases")
    _ = file(joined("bo"), work, "2027-01-06")
  })
}

test "a permit that has cases can be closed but not removed, and its cases go on" {
  play(() => {
    (ann, admin, work) = (joined("ann"), signed_in("admin"), listed("Work"))
    (id, permit) = (file(ann, work, "2027-01-06"), first_permit())
    expect admin.send(Server.permits.remove(Seen.of(permit))) fails e
      and e.message.contains("Close it")

    close(work)
    expect file(ann, work, "2027-02-01") fails e and e.message.contains("closed to new cases")
    ann.send(Server.cases.confirm(id))
    ann.send(Server.cases.record_decision(id, day("2027-02-26")))
  })
}
