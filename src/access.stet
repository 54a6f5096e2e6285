// Who may see which cases. Their table is private to this module, so a query can only get the
// caller's own cases, or timelines that have no name, id or note.
part of state

// A permit's cases and their ids, as a claim finds them: in the whole table, with no index.
spec fn State.saved_rows(self, permit_id: Str) -> [(Text, Case)] {
  @cases.entries().filter(((_, case)) => case.permit_id == permit_id)
}

fn State.ids_for(self, permit_id: Str) -> List<Text> {
  spec saved = @saved_rows(permit_id).map(it => it.0)
  claim identical(result, saved)

  ids = @cases.all_with_key(it => it.permit, permit_id).keys()
  prove every id in saved { @cases.row(id)?.permit_id == permit_id }
  prove every id: Text {
    if @cases.row(id)?.permit_id == permit_id { ids.has(id) }
  }

  proof same_members_sorted(ids, saved, (a, b) => a < b)
  ids
}

// ## What anyone may know

pub spec fn State.saved_timelines(self, permit_id: Str) -> [Timeline] {
  @saved_rows(permit_id).map(((_, case)) => case.timeline())
}

pub fn State.timelines(self, permit_id: Str) -> List<Timeline> {
  claim identical(result, @saved_timelines(permit_id))

  @ids_for(permit_id).map(id => @cases.read(id, case => case.timeline()) else panic("no such row"))
}

pub fn State.case_count(self, permit_id: Str) -> Int { @cases.count_by(it => it.permit, permit_id) }

pub fn State.has_case_in(self, permit_id: Str, week: Week) -> Bool {
  claim result == @saved_timelines(permit_id).any(it => it.week() == week)

  @timelines(permit_id).any(it => it.week() == week)
}

// ## What only the applicant may know

pub spec fn State.saved_timelines_seen_by(
  self,
  user_id: Str,
  permit_id: Str,
) -> [(Timeline, Bool)] {
  @saved_rows(permit_id).map(((_, case)) => (case.timeline(), case.applicant_id == user_id))
}

// Gives every timeline, and whether it's the user's own.
pub fn State.timelines_seen_by(self, user: User, permit_id: Str) -> List<(Timeline, Bool)> {
  claim identical(result, @saved_timelines_seen_by(user.id, permit_id))

  @ids_for(permit_id).map(
    id => @cases.read(id, case => (case.timeline(), case.applicant_id == user.id))
      else panic("no such row")
  )
}

pub spec fn State.saved_case_of(self, user_id: Str, id: Str) -> Case? {
  case = try @cases.row(id)
  if case.applicant_id == user_id { case } else { none }
}

// The cases are by id, oldest first.
pub fn State.own_cases(self, user: User) -> Map<Text, Case> {
  claim every _, case in result { case.applicant_id == user.id }
  claim every id: Text { result.get(id) == @saved_case_of(user.id, id) }

  @cases.all_with_key(it => it.applicant, user.id).to_map()
}

pub spec fn State.saved_count_of(self, user_id: Str) -> Int {
  @cases.rows_with(it => it.applicant, user_id).size()
}

pub fn State.own_case_count(self, tx: saved_state.Tx) -> Int {
  @cases.count_by(it => it.applicant, tx.user_id)
}

// Someone else's case gets the same refusal as one that doesn't exist.
pub fn State.own_case(self, tx: saved_state.Tx, id: Str) -> Case {
  claim succeeds == (@cases.row(id)?.applicant_id == tx.user_id)

  if @cases.get(id) is some(case) and case.applicant_id == tx.user_id { return case }
  fail calls.not_found("You have no such case. It may have been deleted.")
}

// Returns the id of the case that the caller filed for this permit in this week.
pub fn State.own_case_in_week(self, tx: saved_state.Tx, permit_id: Str, week: Week) -> Text? {
  (id, _) = try @cases.find(it => it.place, (tx.user_id, permit_id, week))
  id
}

// ## What only the reminders may use

// Returns none unless a reminder is due. This says whose a case is, so a claim in main.stet keeps
// it for the reminder's mail.
pub fn State.applicant_to_remind(self, case_id: Str, now: Moment) -> Text? {
  case = try @cases.get(case_id)
  if (try case.reminder_time()) <= now { case.applicant_id } else { none }
}

// These have the cases' ids and times of day, so main.stet keeps them for the reminders' job.
pub fn State.reminder_times(self) -> store.Times<Text> { @reminders.times(it => it.due) }

pub fn State.clear_reminder(edit self, case_id: Str) { @reminders.remove(case_id) }

// ## Changes, which `State.rules` allows only to the applicant

pub spec fn State.changes_only_case(self, before: State, id: Str) -> Bool {
  @cases.differs_only_at(before.cases, id)
}

pub spec fn State.keeps_other_tables_of(self, before: State) -> Bool {
  identical(self, State { ..before, cases: @cases })
}

pub fn State.add_case(edit self, id: Str, take case: Case, now: Moment) {
  @schedule_reminder(id, case, now)
  @cases.insert(id, case)
}

pub fn State.put_case(edit self, id: Str, take case: Case, now: Moment) {
  if @cases.get(id)?.reminder_time() != case.reminder_time() { @schedule_reminder(id, case, now) }
  @cases.put(id, case)
}

pub fn State.remove_case(edit self, id: Str) {
  @reminders.remove(id)
  @cases.remove(id)
}

// A time that has passed isn't scheduled, or turning reminders off and on would send one again.
fn State.schedule_reminder(edit self, id: Str, case: Case, now: Moment) {
  match case.reminder_time() {
    some(at) if at > now => @reminders.put(id, at)
    else => @reminders.remove(id)
  }
}
