// A moderator's remedy for false reports, since only an applicant can change a case.
import calls
import server/backend { Staff }
import ../share/weeks { Week }
import ./permits
import ./state { State }

export mutation mark(_: Staff, edit db: State, permit_id: Text, week: Week) {
  spec was_marked = (old db).disputes.has((permit_id, week))
  spec has_case = (old db).saved_timelines(permit_id).any(it => it.week() == week)
  claim succeeds == ((old db).permits.has(permit_id) and (has_case or was_marked))
  claim if succeeds {
    db.disputes.has((permit_id, week))
      and db.disputes.differs_only_at((old db).disputes, (permit_id, week))
  }

  _ = permits.find(db, permit_id)

  // A mark outlasts its cases, so marking it again doesn't need one.
  if db.disputes.has((permit_id, week)) { return }
  if not db.has_case_in(permit_id, week) {
    fail calls.invalid("Nobody here filed in that week, so there's nothing to dispute.")
  }

  db.disputes.put((permit_id, week), ())
}

export mutation lift(_: Staff, edit db: State, permit_id: Text, week: Week) {
  claim succeeds and not db.disputes.has((permit_id, week))
  claim db.disputes.differs_only_at((old db).disputes, (permit_id, week))

  db.disputes.remove((permit_id, week))
}
