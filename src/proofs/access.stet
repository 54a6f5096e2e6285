// Lemmas for privacy.stet, which are here because they look at the table of cases.
part of state

// All that the user may know of a case, if it's someone else's.
spec fn Case.as_seen_by(self, user_id: Str) -> (Text, Timeline, Bool) {
  (@permit_id, @timeline(), @applicant_id == user_id)
}

pub spec fn State.rows_seen_by(self, user_id: Str) -> [(Text, Timeline, Bool)] {
  @cases.entries().map(((_, case)) => case.as_seen_by(user_id))
}

pub proof fn timelines_come_from_what_is_seen(db: State, user_id: Str, permit_id: Str) {
  spec seen = db.rows_seen_by(user_id).filter(it => it.0 == permit_id)
  claim identical(db.saved_timelines(permit_id), seen.map(it => it.1))
  claim identical(db.saved_timelines_seen_by(user_id, permit_id), seen.map(it => (it.1, it.2)))

  filter_either_way(db.cases.entries(), user_id, permit_id)
}

proof fn filter_either_way(rows: [(Text, Case)], user_id: Str, permit_id: Str) {
  claim identical(
    rows.map(((_, case)) => case.as_seen_by(user_id)).filter(it => it.0 == permit_id),
    rows
      .filter(((_, case)) => case.permit_id == permit_id)
      .map(((_, case)) => case.as_seen_by(user_id)),
  )

  if rows.size > 0 { filter_either_way(rows[..rows.size - 1], user_id, permit_id) }
}
