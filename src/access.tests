import calls { Edit }
import server/access_test { Customer }
import server/scenarios { TestClient, anonymous }
import server/two_worlds
import ../share/weeks { day, week_of }
import ./case_lists
import ./cases { CaseDetails }
import ./disputes
import ./helpers { dates, file, invited, joined, listed, signed_in }
import ./main { play }
import ./people
import ./permits { PermitDetails }

// This fails if a user can see or change what's another's, or use what's only for staff. It finds
// each export by itself. The ones that are listed are meant for everyone.
test "each route keeps users apart" with scenarios {
  set_time_limit(5m)
  access_test.run(play, set_up_users, [
    :shared("/_calls/account/join"),
    :shared("/_calls/reset/*"),
    :shared("/_calls/permits/list /_calls/permits/one"),
    :shared("/_calls/queues/*"),
    :shared_input("POST /_calls/cases/add /_calls/cases/move /_calls/case_lists/list", "permit_id"),
  ])
}

// The scenes below can only try the routes for disputes once they've seen a call that works.
fn moderator_at_work() -> TestClient {
  (mo, work) = (invited("mo", :moderator), listed("Work"))
  _ = file(mo, work, "2027-01-06")
  mo.send(Server.disputes.mark(work, week_of(day("2027-01-06"))))
  mo
}

// The first test lets a `:shared` route send anything. This one plays a scene twice, changing only
// a secret, and fails if any route then sends an outsider something different.
test "only an admin can tell what an applicant's email address is" with scenarios {
  set_time_limit(5m)
  two_worlds.run(play, worlds => {
    (admin, bo) = (signed_in("admin"), invited("bo"))
    _ = worlds.secretly_either(
      owner: admin,
      outsiders: [bo, moderator_at_work(), anonymous()],
      () => admin.post_call(Server.people.invite("Ann", "ann@example.com", :applicant)),
      () => admin.post_call(Server.people.invite("Ann", "amy@example.com", :applicant)),
    )
  })
}

test "only an admin can tell that an account has been added, disabled or given a role"
    with scenarios {
  set_time_limit(5m)

  // The outsiders would sign in with Ann's password. account.tests tries a wrong one.
  two_worlds.run(play, except: ["POST /_calls/account/sign_in"], worlds => {
    (admin, bo, mo, _) = (signed_in("admin"), joined("bo"), moderator_at_work(), joined("ann"))
    _ = worlds.secretly(owner: admin, outsiders: [bo, mo, anonymous()], () => {
      admin.send(Server.people.set_role("ann@example.com", :moderator))
      admin.send(Server.people.set_disabled("ann@example.com", true))
      admin.post_call(Server.people.invite("Cy", "cy@example.com", :applicant))
    })
  })
}

test "nobody is told who marked a week" with scenarios {
  set_time_limit(5m)
  two_worlds.run(play, worlds => {
    (mo, admin, ann, work) =
      (invited("mo", :moderator), signed_in("admin"), joined("ann"), listed("Work"))
    _ = file(ann, work, "2027-01-06")
    marking = Server.disputes.mark(work, week_of(day("2027-01-06")))

    // A scene needs someone who can tell the worlds apart, so Mo writes down who it was.
    _ = worlds.secretly_either(
      owner: mo,
      outsiders: [ann, anonymous()],
      () => {
        mo.send(marking)
        mo.post_call(Server.cases.add(work, CaseDetails { ..dates("2027-01-06"), note: "Me" }))
      },
      () => {
        admin.send(marking)
        mo.post_call(Server.cases.add(work, dates("2027-01-06")))
      },
    )
  })
}

test "nobody else can tell whose a case is, or what its note says, not even the admin"
    with scenarios {
  set_time_limit(5m)
  two_worlds.run(play, worlds => {
    (ann, bo, cy, work) = (joined("ann"), invited("bo"), joined("cy"), listed("Work"))
    _ = file(cy, work, "2027-01-06")
    noted = CaseDetails { ..dates("2027-01-06"), note: "Receipt 17", wants_reminders: false }
    _ = worlds.secretly_either(
      owner: ann,
      outsiders: [copy cy, signed_in("admin"), anonymous()],
      () => ann.post_call(Server.cases.add(work, noted)),
      () => bo.post_call(Server.cases.add(work, dates("2027-01-06"))),
    )

    expect cy.send(Server.case_lists.list(work, :next_in_line)).size == 2
  })
}

// This is called for each of two users, on one server. If the test can't make an export work, it
// prints a line to add here, and a release waits for that.
fn set_up_users(name: Str) -> Customer {
  (user, signed_out, admin) = (joined(name), joined("old-{name}"), signed_in("admin"))
  expect signed_out.post("/_calls/sign_out", "").status() == 204
  (clerk, leaver) = (invited("clerk-{name}", :moderator), invited("left-{name}", :moderator))
  add_cases(name, user, admin)
  Customer {
    people: [user],
    staff: [copy admin, copy clerk],
    staff_only: [
      "/_calls/disputes/*",
      "/_calls/people/*",
      "/_calls/permits/* except /_calls/permits/list /_calls/permits/one",
    ],
    refused: [(signed_out, "/_calls/account/my_name"), (clerk, "/_calls/people/*")],
    leavers: [
      (leaver, admin.new_call(Server.people.set_disabled("left-{name}@example.com", true))),
    ],
  }
}

// The test takes any text with a user's name for their secret. So the name goes in their note, and
// not in the permit, which is public.
fn add_cases(name: Str, user: TestClient, admin: TestClient) {
  permit_id = listed("Permit {admin.send(Server.permits.list()).size}")
  details = admin.send(Server.permits.one(permit_id)).details
  advised = PermitDetails { ..details, advice: "Call them." }
  _ = admin.send(Server.permits.update(permit_id, Edit.of(details, advised)))

  noted = CaseDetails { ..dates("2027-01-06"), note: "Receipt of {name}" }
  _ = user.send(Server.cases.add(permit_id, noted))
  id = file(user, permit_id, "2027-01-13")
  user.send(Server.cases.record_news(id, :asked, day("2027-02-01")))
  user.send(Server.cases.record_news(id, :sent, day("2027-02-10")))
  user.send(Server.cases.record_decision(file(user, permit_id, "2026-12-01"), day("2027-02-01")))
  admin.send(Server.disputes.mark(permit_id, week_of(day("2026-12-01"))))

  // Only a date can tell one user's nameless list from the other's.
  _ = file(user, permit_id, "2026-10-1{name.size}")
}
