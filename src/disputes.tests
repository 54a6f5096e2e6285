import calls { Edit, Seen }
import tasks
import test_tabs { BrowserTab, css, open_tab }
import server/scenarios { TestClient, anonymous, kill, start, stored_rows, wait }
import ../share/weeks { day, week_of }
import ./case_lists
import ./cases
import ./helpers {
  case_filed, cases_of, close, file, first_permit, invited, joined, listed, queue_of, signed_in,
}
import ./main { play }
import ./permits
import ./town { Town, figures }

with scenarios

const nov_23 = week_of(day("2026-11-23"))
const mar_29 = week_of(day("2027-03-29"))

fn delete_cases(applicant: TestClient) {
  for case in cases_of(applicant) { applicant.send(Server.cases.delete(Seen.of(case))) }
}

test "a moderator or an admin marks a week of one permit and lifts it, and twice does no harm" {
  play(() => {
    (work, study, ann) = (listed("Work"), listed("Study"), joined("ann"))
    mo = invited("mo", each(:moderator, :admin))
    _ = (
      file(ann, work, "2026-11-29"),
      file(ann, work, "2026-11-30"),
      file(ann, study, "2026-11-29"),
    )
    before = cases_of(ann)
    for week in [nov_23 + 1, nov_23, nov_23] { mo.send(Server.disputes.mark(work, week)) }
    kill()
    start([])
    expect queue_of(work).disputed == [nov_23, nov_23 + 1] and queue_of(study).disputed.is_empty()

    mo.send(Server.disputes.mark(study, nov_23))
    for _ in 0..2 { mo.send(Server.disputes.lift(work, nov_23)) }
    expect queue_of(work).disputed == [nov_23 + 1] and queue_of(study).disputed == [nov_23]
    expect cases_of(ann) == before
  })
}

test "an applicant or a visitor can't mark a week or lift a mark" {
  play(() => {
    town = Town()
    signed_in("admin").send(Server.disputes.mark(town.work, nov_23))
    for (caller, status) in [(copy town.ann, 403), (anonymous(), 401)] {
      expect caller.post_call(Server.disputes.mark(town.work, nov_23 + 1)).status() == status
      expect caller.post_call(Server.disputes.lift(town.work, nov_23)).status() == status
    }

    expect queue_of(town.work).disputed == [nov_23]
  })
}

test "a week can't be marked without a case under that permit" {
  play(() => {
    (town, mo) = (Town(), invited("mo", :moderator))
    _ = file(town.ann, listed("Study"), "2026-11-16")
    expect mo.send(Server.disputes.mark(town.work, nov_23 - 1)) fails e and e.kind is :invalid
    expect mo.send(Server.disputes.mark("gone", nov_23)) fails e and e.kind is :not_found
    expect stored_rows("disputes").is_empty()
  })
}

test "a week can be marked though its only case is silent, and its permit is closed" {
  play(() => {
    work = listed("Work")
    _ = file(joined("ann"), work, "2026-11-23")
    wait(24h * 31)
    (mo, open) = (invited("mo", :moderator), first_permit().details)
    close(work)
    mo.send(Server.disputes.mark(work, nov_23))
    _ = mo.send(Server.permits.update(work, Edit.of(first_permit().details, open)))
    expect queue_of(work).disputed == [nov_23]
  })
}

test "a mark outlasts its cases, and goes with its permit" {
  play(() => {
    (study, work, ann, mo) =
      (listed("Study"), listed("Work"), joined("ann"), invited("mo", :moderator))
    for permit_id in [study, work] {
      _ = file(ann, permit_id, "2026-11-23")
      mo.send(Server.disputes.mark(permit_id, nov_23))
    }

    delete_cases(ann)
    mo.send(Server.disputes.mark(study, nov_23))
    expect queue_of(study).disputed == [nov_23]
    mo.send(Server.permits.remove(Seen.of(first_permit())))
    expect stored_rows("disputes").size == 1 and queue_of(work).disputed == [nov_23]
  })
}

test "if a week is marked just as its last case and its permit go, no mark is left behind" {
  play(() => {
    (work, ann, admin) = (listed("Work"), joined("ann"), signed_in("admin"))
    _ = file(ann, work, "2026-11-23")
    deleting = Server.cases.delete(Seen.of(cases_of(ann)[0]))
    removing = Server.permits.remove(Seen.of(first_permit()))
    replies = simulate(only: [], () => tasks.map_index(3, i => if i == 0 {
      ann.send(deleting)
      admin.post_call(removing)
    } else {
      admin.post_call(Server.disputes.mark(work, nov_23))
    }))

    expect replies[0].status() == 200 and stored_rows("disputes").is_empty()
    expect replies.all(
      it => it.status() == 200
        or it.contains("nothing to dispute")
        or it.contains("no longer listed")
    )
  })
}

fn three_liars() -> List<TestClient> { ["eve", "fay", "gus"].map(name => joined(name)) }

fn report_this_week(liars: [TestClient], permit_id: Str) {
  for liar in liars { _ = file(liar, permit_id, "2027-03-29", "2027-03-30") }
}

test "marking a false front's week puts every figure back, under that permit alone" {
  play(() => {
    (town, study, liars) = (Town(), listed("Study"), three_liars())
    expect figures(town) == "2026-11-23, 2 skipped, 112 days of 7"
    for permit_id in [town.work, study] { report_this_week(liars, permit_id) }
    expect figures(town) == "2027-03-29, 6 skipped, 101 days of 10"

    invited("mo", :moderator).send(Server.disputes.mark(town.work, mar_29))
    expect figures(town) == "2026-11-23, 2 skipped, 112 days of 7"
    anns = case_filed(town.ann, "2027-01-12")
    expect anns.standing == :behind(7)
      and not anns.seems_skipped
      and anns.likely_day == day("2027-05-04")
    expect town.ann.send(Server.case_lists.list(town.work, :filed_in(mar_29))).size == 3
    expect queue_of(study).front == mar_29
  })
}

test "a disputed week's cases keep a standing and can be updated, and count once it's lifted" {
  play(() => {
    (town, mo) = (Town(), invited("mo", :moderator))
    report_this_week(three_liars(), town.work)
    for week in [mar_29, nov_23] { mo.send(Server.disputes.mark(town.work, week)) }
    expect figures(town) == "2026-11-02, 0 skipped, 105 days of 5"
    cys = case_filed(town.cy, "2026-11-29")
    expect cys.standing == :behind(3)
    town.cy.send(Server.cases.confirm(cys.case.id))
    expect case_filed(town.cy, "2026-11-29").confirmed_at > cys.confirmed_at

    for week in [mar_29, nov_23] { mo.send(Server.disputes.lift(town.work, week)) }
    expect figures(town) == "2027-03-29, 6 skipped, 101 days of 10"
  })
}

test "deleting false cases and adding them again doesn't shake off the mark" {
  play(() => {
    (town, liars) = (Town(), three_liars())
    report_this_week(liars, town.work)
    invited("mo", :moderator).send(Server.disputes.mark(town.work, mar_29))
    for liar in liars { delete_cases(liar) }
    expect queue_of(town.work).disputed == [mar_29]
    report_this_week(liars, town.work)
    expect figures(town) == "2026-11-23, 2 skipped, 112 days of 7"
  })
}

fn stats(tab: BrowserTab) -> List<Text> { tab.texts(css(".stats dt + dd")) }
fn listed_weeks(tab: BrowserTab) -> List<Text> { tab.texts(css(".disputes li > div")) }

test "a moderator marks weeks on the queue's page, and everyone's open screens follow"
    with test_tabs {
  play(() => {
    town = Town()
    report_this_week(three_liars(), town.work)
    mo = invited("mo", :moderator).open_tab(town.queue_page())
    (visitor, home, ann) = (open_tab(town.queue_page()), open_tab("/"), town.ann.open_tab("/cases"))
    expect stats(visitor) == ["Week of Mar 29, 2027", "101 days", "6", "6"]
    expect not visitor.is_visible("Disputed weeks") and visitor.count(css(".disputed-sign")) == 0
    expect ann.is_visible("11 weeks ahead of the front")

    mo.click("Mark as disputed")
    label = "Week of Mar 29, 2027 (disputed): 3 decided, 0 waiting, 0 silent"
    expect mo.texts(css(".week-summary p"))
      == [label, "Disputed, so it isn't reached, however many cases are decided."]
    expect not mo.is_visible("Mark as disputed")
    wait(5s)
    expect stats(visitor) == ["Week of Nov 23, 2026", "112 days", "6", "2"]
    expect visitor.attribute(css(".week:has(.disputed-sign) input"), "aria-label") == label
    expect visitor.texts(css(".week:has(.disputed-sign) .total")) == ["3"]
    expect listed_weeks(visitor) == ["Week of Mar 29, 2027"]
    expect ann.is_visible("7 weeks behind the front")
    expect home.texts(css(".totals"))
      == ["11 decided · 6 waiting, of whom 2 seem skipped · 1 week disputed"]
    expect home.count(css(".disputed-sign")) == 1
      and home.count(css(".sketch > :last-child .disputed-sign")) == 1

    mo.click("Week of Nov 23, 2026: 2 decided, 1 waiting, 1 silent")
    mo.click("Mark as disputed")
    expect stats(mo) == ["Week of Nov 2, 2026", "105 days", "6", "0"]
    expect listed_weeks(mo) == ["Week of Nov 23, 2026", "Week of Mar 29, 2027"]
    for name in listed_weeks(mo) { mo.click("Lift the mark: {name}") }
    expect stats(mo)[0] == "Week of Mar 29, 2027" and not mo.is_visible("Disputed weeks")
  })
}

test "only a moderator has the buttons, and none for marking an empty week" with test_tabs {
  play(() => {
    (town, mo) = (Town(), invited("mo", :moderator))
    mo.send(Server.disputes.mark(town.work, nov_23))
    for tab in [open_tab(town.queue_page()), town.ann.open_tab(town.queue_page())] {
      expect listed_weeks(tab) == ["Week of Nov 23, 2026"]
      expect not tab.is_visible("Mark as disputed") and tab.count(css(".disputes button")) == 0
    }

    office = mo.open_tab(town.queue_page())
    expect office.is_visible("Mark as disputed")
    office.click("Week of Nov 16, 2026: 0 decided, 0 waiting, 0 silent")
    expect not office.is_visible("Mark as disputed")
  })
}

test "a mark is listed and can be lifted once its cases have gone, even in an empty queue"
    with test_tabs {
  play(() => {
    (town, study) = (Town(), listed("Study"))
    permit_id = each(town.work, study)
    (liars, mo) = (three_liars(), invited("mo", :moderator))
    report_this_week(liars, permit_id)
    mo.send(Server.disputes.mark(permit_id, mar_29))
    for liar in liars { delete_cases(liar) }
    tab = mo.open_tab("/queues/{permit_id}")
    expect listed_weeks(tab) == ["Week of Mar 29, 2027"]
    tab.click("Lift the mark: Week of Mar 29, 2027")
    expect listed_weeks(tab).is_empty() and queue_of(permit_id).disputed.is_empty()
  })
}
