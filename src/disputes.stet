// A moderator's remedy for false reports, since only an applicant can change a case.
import calls
import server/backend { Staff }
import ../share/weeks { Week }
import ./permits
import ./state { State }

export mutation mark(_: Staff, edit db: State, permit_id: Text, week: Week) {
  _ = permits.find(db, permit_id)

  // A mark outlasts its cases, so marking it again doesn't need one.
  if db.disputes.has((permit_id, week)) { return }
  if not db.has_case_in(permit_id, week) {
    fail calls.invalid("Nobody here filed in that week, so there's nothing to dispute.")
  }

  db.disputes.put((permit_id, week), ())
}

export mutation lift(_: Staff, edit db: State, permit_id: Text, week: Week) {
  db.disputes.remove((permit_id, week))
}
