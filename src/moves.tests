// Scenes in which cases leave the queue in town.tests for Study, a permit at another office.
import calls { Seen }
import time
import server/scenarios { StoredRow, anonymous, checkpoint, kill, start, stored_rows, wait }
import ../share/piles { Pile }
import ../share/tracks { track_days }
import ../share/weeks { day, week_of }
import ./case_lists
import ./cases { CaseDetails }
import ./disputes
import ./helpers {
  case_filed, cases_of, close, correct, dates, file, file_twenty, invited, joined, list_study,
  listed, mail_count, move, queue_of, signed_in,
}
import ./main { play }
import ./permits
import ./town { Town, figures, figures_of }

with scenarios

const nov_23 = week_of(day("2026-11-23"))

fn saved_rows() -> List<StoredRow> {
  ["cases", "reminders", "permits", "disputes"].flat_map(name => stored_rows(name))
}

test "moved cases leave one queue's figures and lists for the other's, and follow its front" {
  play(() => {
    (town, study) = (Town(), list_study())
    move(town.ann, "2026-11-23", study)
    move(town.bo, "2026-11-24", study)
    move(town.cy, "2026-11-29", study)
    move(town.ann, "2026-11-30", study)
    expect figures(town) == "2026-11-02, 0 skipped, 101 days of 4"
    expect figures_of(town, study) == "2026-11-23, 0 skipped, 114 days of 3"
    expect [town.work, study].map(
      id => town.di.send(Server.case_lists.list(id, :filed_in(nov_23))).size
    ) == [1, 3]

    move(town.bo, "2026-11-15", study)
    bos = case_filed(town.bo, "2026-11-15")
    expect bos.standing == :ahead(2) and bos.seems_skipped
    expect bos.permit.details.advice == "Call the registrar."

    move(town.ann, "2027-01-12", study)
    kill()
    start([])
    anns = case_filed(town.ann, "2027-01-12")
    expect anns.standing == :behind(7) and anns.likely_day == day("2027-05-06")
  })
}

test "a moved case keeps its days and note, and is reminded and goes silent when it would have" {
  play(() => {
    (town, study, since) = (Town(), list_study(), checkpoint())
    case = case_filed(town.ann, "2027-01-12").case
    details = CaseDetails {
      ..case.details,
      note: "Desk 2",
      track_days: track_days(asked: "2027-02-01", sent: "2027-02-10"),
    }

    correct(town.ann, case, details)
    wait(24h * 10)
    move(signed_in("ann"), "2027-01-12", study)
    moved = case_filed(signed_in("ann"), "2027-01-12")
    expect moved.permit.id == study and moved.case.details == details

    // Each of these waits ends an hour before or after the time of day of her confirmation.
    wait(24h * 13 - 1h)
    expect mail_count(since, "ann") == 0
    wait(2h)
    expect time.date(Clock.now()) == day("2027-04-23") and mail_count(since, "ann") == 1
    wait(24h * 7 - 2h)
    expect case_filed(signed_in("ann"), "2027-01-12").status is :waiting
    wait(2h)
    expect case_filed(signed_in("ann"), "2027-01-12").status is :silent
    wait(24h * 30)
    expect mail_count(since, "ann") == 1
  })
}

test "a silent case is silent where it's moved to, and gets no new reminder" {
  play(() => {
    (town, study, since) = (Town(), list_study(), checkpoint())
    move(town.di, "2026-11-26", study)
    expect queue_of(study).piles == [Pile { week: nov_23, silent: 1 }]
    expect figures(town) == "2026-11-23, 2 skipped, 112 days of 7"

    // Her two waiting cases are due theirs on April 23.
    wait(24h * 22)
    expect mail_count(since, "di") == 0
    wait(24h * 10)
    expect mail_count(since, "di") == 2
  })
}

test "a mark stays with its own permit's week" {
  play(() => {
    (town, study) = (Town(), list_study())
    invited("mo", :moderator).send(Server.disputes.mark(town.work, nov_23))
    for i, day_of_month in [23, 24, 29, 26] {
      move(town.applicants()[i], "2026-11-{day_of_month}", study)
    }

    (left, arrived) = (queue_of(town.work), queue_of(study))
    expect arrived.piles == [Pile { week: nov_23, decided: 2, waiting: 1, silent: 1 }]
    expect arrived.disputed.is_empty() and arrived.front == nov_23
    expect left.front == week_of(day("2026-11-02")) and left.disputed == [nov_23]
  })
}

test "only its applicant can move a case, and only while it exists" {
  play(() => {
    (town, study, mo) = (Town(), list_study(), invited("mo", :moderator))
    (case, before) = (case_filed(town.ann, "2027-01-12").case, saved_rows())
    for permit_id in [study, town.work] {
      moving = Server.cases.move(case.id, permit_id)
      for other in [town.bo, mo, signed_in("admin")] {
        expect other.send(moving) fails e and e.message.contains("You have no such case")
      }

      expect anonymous().send(moving) fails e and e.kind is :signed_out
    }

    move(town.ann, "2027-01-12", town.work)
    expect saved_rows() == before

    town.ann.send(Server.cases.delete(Seen.of(case)))
    deleted = saved_rows()
    expect town.ann.send(Server.cases.move(case.id, study)) fails e
      and e.message.contains("It may have been deleted")
    expect saved_rows() == deleted and deleted != before
  })
}

test "an account that has twenty cases can move one, and a permit that it has left can be removed" {
  play(() => {
    (town, study, eve, mo) = (Town(), list_study(), joined("eve"), invited("mo", :moderator))
    file_twenty(eve, town.work)
    removing = Server.permits.remove(Seen.of(queue_of(study).permit))
    move(eve, "2026-10-01", study)
    expect cases_of(eve).size == 20
    expect mo.send(removing) fails e and e.message.contains("That permit has cases")
    move(eve, "2026-10-01", town.work)
    mo.send(removing)
    expect move(eve, "2026-10-01", study) fails e and e.message.contains("no longer listed")
  })
}

test "a case that has become ten years old can be moved" {
  play(() => {
    (ann, study) = (joined("ann"), list_study())
    _ = file(ann, listed("Work"), "2017-03-02")
    wait(48h)
    expect file(ann, study, "2017-03-02") fails e and e.message.contains("10 years ago")
    move(ann, "2017-03-02", study)
    expect case_filed(ann, "2017-03-02").permit.id == study
  })
}

test "a case can stay under a closed permit or leave it, but can't be moved to one" {
  play(() => {
    (town, study) = (Town(), list_study())
    close(town.work)
    move(town.ann, "2027-01-12", town.work)
    move(town.ann, "2027-01-12", study)
    before = saved_rows()
    expect move(town.ann, "2027-01-12", town.work) fails e and e.message.contains("closed to new")
    expect saved_rows() == before
  })
}

test "a move can't give an account two cases in one week's pile" {
  (filed, is_same_week) =
    each(("2027-01-10", false), ("2027-01-11", true), ("2027-01-17", true), ("2027-01-18", false))
  play(() => {
    (ann, study) = (joined("ann"), list_study())
    _ = (file(ann, study, filed), file(joined("bo"), study, "2027-01-12"))
    (id, before) = (file(ann, listed("Work"), "2027-01-12"), saved_rows())
    reply = ann.post_call(Server.cases.move(id, study))
    expect reply.contains("filed in the same week") == is_same_week
    expect (saved_rows() == before) == is_same_week
  })
}

// The old screen still has it under the wrong permit, where it may look like a leftover.
test "a screen drawn before a move can't delete the case, and its correction doesn't move it back" {
  play(() => {
    (town, study) = (Town(), list_study())
    seen = case_filed(town.ann, "2027-01-12").case
    move(town.ann, "2027-01-12", study)
    expect town.ann.send(Server.cases.delete(Seen.of(seen))) fails e
      and e.code == "changed_elsewhere"

    correct(town.ann, seen, dates("2027-01-13"))
    expect case_filed(town.ann, "2027-01-13").permit.id == study
  })
}
