import calls { Edit, Seen }
import server/scenarios { Checkpoint, TestClient, checkpoint, kill, last_as_reply, start, wait }
import ../share/weeks { day }
import ./account { joined, signed_in }
import ./cases { CaseDetails, cases_of, dates, file }
import ./main { play }
import ./people { invited }
import ./permits { listed }

with scenarios

fn mail_count(since: Checkpoint, name: Str) -> Int {
  since.outgoing_calls("MAIL {name}@example.com").size
}

fn change(applicant: TestClient, details: CaseDetails) {
  case = copy cases_of(applicant)[0]
  _ = applicant.send(Server.cases.correct(case.id, Edit.of(case.details, details)))
}

test "one reminder comes 23 days after each confirmation, even over a restart" {
  play(() => {
    ann = joined("ann")
    (id, since) = (file(ann, listed("Work"), "2027-01-06"), checkpoint())
    wait(24h * 23 - 1h)
    expect mail_count(since, "ann") == 0
    kill()
    start([])
    wait(2h)
    expect mail_count(since, "ann") == 1
    text = last_as_reply(since.outgoing_calls("MAIL")).body
    expect text.contains("https://app.example/cases") and not text.contains("Work")

    change(ann, CaseDetails { ..dates("2027-01-06"), note: "Desk 2" })
    for wants_reminders in [false, true] {
      change(ann, CaseDetails { ..dates("2027-01-06"), wants_reminders })
    }

    wait(48h)
    ann.send(Server.cases.confirm(id))
    wait(24h * 23 - 1h)
    expect mail_count(since, "ann") == 1
    wait(24h * 40)
    expect mail_count(since, "ann") == 2
  })
}

test "nobody is reminded who has heard back, deleted their case, said no or been disabled" {
  play(() => {
    (ann, bo, cy, (di, di_id), work) =
      (joined("ann"), joined("bo"), joined("cy"), invited("di"), listed("Work"))
    ids = [copy ann, copy bo, copy cy, di, joined("eve")].map(it => file(it, work, "2027-01-06"))
    ann.send(Server.cases.record_decision(ids[0], day("2027-02-26")))
    bo.send(Server.cases.delete(Seen.of(cases_of(bo)[0])))
    change(cy, CaseDetails { ..dates("2027-01-06"), wants_reminders: false })
    signed_in("admin").send(Server.people.set_disabled(di_id, true))

    since = checkpoint()
    wait(24h * 24)
    expect ["ann", "bo", "cy", "di", "eve"].map(name => mail_count(since, name)) == [0, 0, 0, 0, 1]
  })
}
