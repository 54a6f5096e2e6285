import calls { Seen }
import server/scenarios { TestClient, checkpoint, kill, last_as_reply, set_peer, start, wait }
import ../share/tracks { track_days }
import ../share/weeks { day }
import ./cases { CaseDetails, OwnCase }
import ./helpers { cases_of, correct, dates, file, invited, joined, listed, mail_count, signed_in }
import ./main { play }
import ./my_cases
import ./people
import ./permits

with scenarios

test "one reminder comes 23 days after each confirmation, even over a restart" {
  play(() => {
    ann = joined("ann")
    (id, since) = (file(ann, listed("Work"), "2027-01-06"), checkpoint())
    wait(24h * 23 - 1h)
    expect mail_count(since, "ann") == 0
    kill()
    start([])
    wait(2h)
    expect mail_count(since, "ann") == 1
    text = last_as_reply(since.outgoing_calls("MAIL")).body
    expect text.contains("https://app.example/cases") and not text.contains("Work")
    expect not text.bytes.any(it => it.is_digit())  // so it has no date or id

    correct(ann, cases_of(ann)[0], CaseDetails { ..dates("2027-01-06"), note: "Desk 2" })
    for wants_reminders in [false, true] {
      correct(ann, cases_of(ann)[0], CaseDetails { ..dates("2027-01-06"), wants_reminders })
    }

    wait(48h)
    ann.send(Server.cases.confirm(id))
    wait(24h * 23 - 1h)
    expect mail_count(since, "ann") == 1
    wait(24h * 40)
    expect mail_count(since, "ann") == 2
  })
}

test "nobody is reminded who has heard back, deleted their case, said no or been disabled" {
  play(() => {
    (ann, bo, cy, di, work) =
      (joined("ann"), joined("bo"), joined("cy"), invited("di"), listed("Work"))
    ids = [copy ann, copy bo, copy cy, di, joined("eve")].map(it => file(it, work, "2027-01-06"))
    ann.send(Server.cases.record_decision(ids[0], day("2027-02-26")))
    bo.send(Server.cases.delete(Seen.of(cases_of(bo)[0])))
    correct(cy, cases_of(cy)[0], CaseDetails { ..dates("2027-01-06"), wants_reminders: false })
    signed_in("admin").send(Server.people.set_disabled("di@example.com", true))

    since = checkpoint()
    wait(24h * 24)
    expect ["ann", "bo", "cy", "di", "eve"].map(name => mail_count(since, name)) == [0, 0, 0, 0, 1]
  })
}

test "a reminder waits for a mail relay that's down, for as long as it could still be in time" {
  outage = each(1h, 24h * 4, 24h * 7 - 2h)
  play(() => {
    _ = file(joined("ann"), listed("Work"), "2027-01-06")
    set_peer("smtp", :down)
    wait(24h * 23)
    wait(outage)
    since = checkpoint()
    set_peer("smtp", :ok)
    wait(1h)
    expect mail_count(since, "ann") == 1
  })
}

type Action =
  | confirm
  | record_request
  | correct_days
  | decide
  | reopen
  | turn_off
  | turn_on
  | correct_filing
  | move
  | restart

// These add up to either side of day 23.
table Pause | days: Int {
  brief     | 1
  long      | 11
  longest   | 22
}

type Steps = List<(Action, Pause)> where it.size <= 8

// The rules for reminders in NOTES.md, a day at a time.
data Model {
  days_unconfirmed: Int = 0,
  is_decided: Bool = false,
  wants_mail: Bool = true,
  mail_count: Int = 0,
}

fn Model.step(edit self, action: Action, pause: Pause) {
  match action {
    :confirm | :record_request => @days_unconfirmed = 0
    :decide => @is_decided = true
    :reopen => if @is_decided { (@is_decided, @days_unconfirmed) = (false, 0) }
    :turn_off => @wants_mail = false
    :turn_on => @wants_mail = true
    :correct_days | :correct_filing | :move | :restart => {}
  }

  for _ in 0..pause.days {
    @days_unconfirmed += 1
    if @days_unconfirmed == 23 and @wants_mail and not @is_decided { @mail_count += 1 }
  }
}

fn act(applicant: TestClient, action: Action) {
  case = copy cases_of(applicant)[0]
  OwnCase { id, permit_id, details } = case
  match action {
    :confirm => if details.decided is none { applicant.send(Server.cases.confirm(id)) }
    :record_request => if details.decided is none {
      applicant.send(Server.cases.record_news(id, :asked, day("2027-02-01")))
    }
    :correct_days => correct(applicant, case, CaseDetails {
      ..details,
      track_days: track_days(fast_tracked: "2027-02-01"),
    })
    :decide => correct(applicant, case, CaseDetails { ..details, decided: day("2027-02-26") })
    :reopen => correct(applicant, case, CaseDetails { ..details, decided: none })
    :turn_off => correct(applicant, case, CaseDetails { ..details, wants_reminders: false })
    :turn_on => correct(applicant, case, CaseDetails { ..details, wants_reminders: true })
    :correct_filing => correct(applicant, case, CaseDetails { ..details, filed: day("2027-01-20") })
    :move => {
      others = applicant.send(Server.permits.list()).filter(it => it.id != permit_id)
      _ = applicant.send(Server.cases.move(id, others[0].id))
    }
    :restart => {
      kill()
      start([])
    }
  }
}

fn compare_with_model(steps: [(Action, Pause)]) {
  play(() => {
    _ = (file(joined("ann"), listed("Work"), "2027-01-06"), listed("Study"))
    since = checkpoint()
    var model = Model {}
    for (action, pause) in steps {
      act(signed_in("ann"), action)
      wait(24h * pause.days + 10m)
      model.step(action, pause)
      expect mail_count(since, "ann") == model.mail_count
      expect signed_in("ann").send(Server.my_cases.stale_count())
        == Int(model.days_unconfirmed >= 23 and not model.is_decided)
    }
  })
}

test "reminders and check-ins agree with a plain model" (steps: Steps) {
  set_time_limit(2m)
  compare_with_model(steps)
}

test "a reminder is put off by a confirmation, and comes back with a case or its setting" {
  steps: List<(Action, Pause)> = each(
    [(:correct_filing, :longest), (:confirm, :longest), (:restart, :brief)],
    [(:correct_days, :long), (:record_request, :longest), (:correct_days, :brief)],
    [(:move, :longest), (:move, :brief), (:move, :longest)],
    [(:decide, :long), (:reopen, :longest), (:correct_filing, :brief)],
    [(:turn_off, :long), (:turn_on, :long), (:reopen, :brief)],
    [(:turn_off, :brief), (:confirm, :brief), (:turn_on, :longest)],
  )

  compare_with_model(steps)
}
