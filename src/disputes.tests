import calls { Edit, Seen }
import tasks
import server/scenarios { TestClient, anonymous, kill, start, stored_rows, wait }
import ../share/weeks { day, week_of }
import ./account { joined, signed_in }
import ./cases { cases_of, file }
import ./main { play }
import ./people { invited }
import ./permits { PermitDetails, first_permit, listed }
import ./queues
import ./town { Town }

with scenarios

const nov_23 = week_of(day("2026-11-23"))

fn disputed(permit_id: Str) -> List<Week> {
  anonymous().send(Server.queues.one(permit_id)).disputed
}

fn delete_cases(applicant: TestClient) {
  for case in cases_of(applicant) { applicant.send(Server.cases.delete(Seen.of(case))) }
}

test "a moderator or an admin marks a week of one permit and lifts it, and twice does no harm" {
  play(() => {
    (work, study, ann) = (listed("Work"), listed("Study"), joined("ann"))
    mo = invited("mo", each(:moderator, :admin))
    _ = (
      file(ann, work, "2026-11-29"),
      file(ann, work, "2026-11-30"),
      file(ann, study, "2026-11-29"),
    )
    before = cases_of(ann)
    for week in [nov_23 + 1, nov_23, nov_23] { mo.send(Server.disputes.mark(work, week)) }
    kill()
    start([])
    expect disputed(work) == [nov_23, nov_23 + 1] and disputed(study).is_empty()

    mo.send(Server.disputes.mark(study, nov_23))
    for _ in 0..2 { mo.send(Server.disputes.lift(work, nov_23)) }
    expect disputed(work) == [nov_23 + 1] and disputed(study) == [nov_23]
    expect cases_of(ann) == before
  })
}

test "an applicant or a visitor can't mark a week or lift a mark" {
  play(() => {
    town = Town()
    signed_in("admin").send(Server.disputes.mark(town.work, nov_23))
    for (caller, status) in [(copy town.ann, 403), (anonymous(), 401)] {
      expect caller.post_call(Server.disputes.mark(town.work, nov_23 + 1)).status() == status
      expect caller.post_call(Server.disputes.lift(town.work, nov_23)).status() == status
    }

    expect disputed(town.work) == [nov_23]
  })
}

test "a week can't be marked without a case under that permit" {
  play(() => {
    (town, mo) = (Town(), invited("mo", :moderator))
    _ = file(town.ann, listed("Study"), "2026-11-16")
    expect mo.send(Server.disputes.mark(town.work, nov_23 - 1)) fails e and e.kind is :invalid
    expect mo.send(Server.disputes.mark("gone", nov_23)) fails e and e.kind is :not_found
    expect stored_rows("disputes").is_empty()
  })
}

test "a week can be marked though its only case is silent, and its permit is closed" {
  play(() => {
    work = listed("Work")
    _ = file(joined("ann"), work, "2026-11-23")
    wait(24h * 31)
    (mo, open) = (invited("mo", :moderator), first_permit().details)
    _ = mo.send(Server.permits.update(work, Edit.of(open, PermitDetails {
      ..open,
      is_open: false,
    })))

    mo.send(Server.disputes.mark(work, nov_23))
    _ = mo.send(Server.permits.update(work, Edit.of(first_permit().details, open)))
    expect disputed(work) == [nov_23]
  })
}

test "a mark outlasts its cases, and goes with its permit" {
  play(() => {
    (study, work, ann, mo) =
      (listed("Study"), listed("Work"), joined("ann"), invited("mo", :moderator))
    for permit_id in [study, work] {
      _ = file(ann, permit_id, "2026-11-23")
      mo.send(Server.disputes.mark(permit_id, nov_23))
    }

    delete_cases(ann)
    mo.send(Server.disputes.mark(study, nov_23))
    expect disputed(study) == [nov_23]
    mo.send(Server.permits.remove(Seen.of(first_permit())))
    expect stored_rows("disputes").size == 1 and disputed(work) == [nov_23]
  })
}

test "if a week is marked just as its last case and its permit go, no mark is left behind" {
  play(() => {
    (work, ann, admin) = (listed("Work"), joined("ann"), signed_in("admin"))
    _ = file(ann, work, "2026-11-23")
    deleting = Server.cases.delete(Seen.of(cases_of(ann)[0]))
    removing = Server.permits.remove(Seen.of(first_permit()))
    replies = simulate(only: [], () => tasks.map_index(3, i => if i == 0 {
      ann.send(deleting)
      admin.post_call(removing)
    } else {
      admin.post_call(Server.disputes.mark(work, nov_23))
    }))

    expect replies[0].status() == 200 and stored_rows("disputes").is_empty()
    expect replies.all(
      it => it.status() == 200
        or it.contains("nothing to dispute")
        or it.contains("no longer listed")
    )
  })
}
