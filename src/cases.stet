// What an applicant does with a case of their own.
import calls { Edit, Seen }
import time { Date }
import server/backend { Tx }
import ../share/tracks { News, TrackDays }
import ../share/weeks { week_of }
import ./permits { ListedPermit }
import ./state { Case, Note, State, latest_today, max_cases_each }

pub data CaseDetails {
  filed: Date,
  decided: Date? = none,
  note: Note = "",
  wants_reminders: Bool = true,
  track_days: TrackDays = TrackDays {},
}

pub spec fn CaseDetails.are_those_of(self, case: Case) -> Bool {
  @filed == case.filed
    and @decided == case.decided
    and @note == case.note
    and @wants_reminders == case.wants_reminders
    and @track_days == case.track_days
}

pub data OwnCase { key id: Text, permit_id: Text, details: CaseDetails }

// A date that's further back than this is taken for a mistyped year.
const max_years_back = 10

pub fn OwnCase.new(id: Str, case: Case) -> OwnCase {
  Case { permit_id, filed, decided, note, wants_reminders, track_days, .. } = case
  OwnCase {
    id,
    permit_id,
    details: CaseDetails { filed, decided, note, wants_reminders, track_days },
  }
}

// `State.rules` would also hold if every request were refused, or other dates were saved. The
// claims below say which requests are accepted, and what they save.
spec fn are_possible(filed: Date, days: TrackDays, decided: Date?, now: Moment) -> Bool {
  last = decided else latest_today(now)
  filed <= last <= latest_today(now)
    and (if days.fast_tracked is some(day) { filed <= day <= last })
    and (if days.asked is some(day) { filed <= day <= last })
    and if days.sent is some(day) { days.asked is some(asked) and asked <= day <= last }
}

// `own_id` is the case that's being corrected or moved, which isn't in its own way.
spec fn is_week_free(db: State, user_id: Str, permit_id: Str, filed: Date, own_id: Text?) -> Bool {
  every id: Text {
    if db.saved_case_of(user_id, id) is some(other)
        and other.permit_id == permit_id
        and own_id != id {
      week_of(other.filed) != week_of(filed)
    }
  }
}

spec fn can_file(
  db: State,
  user_id: Str,
  permit_id: Str,
  filed: Date,
  now: Moment,
  own_id: Text?,
) -> Bool {
  filed.months_until(time.date(now)) < 120 and is_week_free(db, user_id, permit_id, filed, own_id)
}

export mutation add(edit db: State, edit tx: Tx, permit_id: Text, details: CaseDetails) -> Text {
  claim succeeds
    == ((old db).permits.row(permit_id)?.is_open == true
      and (old db).saved_count_of(tx.user_id) < 20
      and are_possible(details.filed, details.track_days, details.decided, tx.now)
      and can_file(old db, tx.user_id, permit_id, details.filed, tx.now, none))
  claim if succeeds {
    db.saved_case_of(tx.user_id, result) is some(saved)
      and details.are_those_of(saved)
      and saved.permit_id == permit_id
      and saved.confirmed_at == tx.now
      and db.changes_only_case(old db, result)
  }

  // A new case never takes the place of one that the applicant had.
  claim if succeeds { (old db).saved_case_of(tx.user_id, result) is none }

  check_is_open(permits.find(db, permit_id))
  if db.own_case_count(tx) >= max_cases_each {
    fail calls.invalid("You already have {max_cases_each} cases. Delete an old one to add another.")
  }

  id = tx.new_id()
  CaseDetails { filed, decided, note, wants_reminders, track_days } = details
  check_days(filed, track_days, decided, tx.now)
  check_filing(db, tx, id, permit_id, filed)
  case = Case {
    applicant_id: tx.user_id,
    permit_id,
    filed,
    decided,
    confirmed_at: tx.now,
    note,
    wants_reminders,
    track_days,
  }

  db.add_case(id, case, tx.now)
  id
}

export mutation confirm(edit db: State, edit tx: Tx, id: Text) {
  spec before = (old db).saved_case_of((old tx).user_id, id)
  claim succeeds == (before is some(was) and was.decided is none)
  claim if succeeds and before is some(was) {
    db.saved_case_of(tx.user_id, id) == Case { ..was, confirmed_at: tx.now }
      and db.changes_only_case(old db, id)
  }

  case = undecided_case(db, tx, id)
  db.put_case(id, Case { ..case, confirmed_at: tx.now }, tx.now)
}

export mutation record_decision(edit db: State, edit tx: Tx, id: Text, decided: Date) {
  spec before = (old db).saved_case_of((old tx).user_id, id)
  claim succeeds
    == (before is some(was)
      and was.decided is none
      and are_possible(was.filed, was.track_days, decided, tx.now))
  claim if succeeds and before is some(was) {
    db.saved_case_of(tx.user_id, id) == Case { ..was, decided } and db.changes_only_case(old db, id)
  }

  case = undecided_case(db, tx, id)
  check_days(case.filed, case.track_days, decided, tx.now)
  db.put_case(id, Case { ..case, decided }, tx.now)
}

export mutation record_news(edit db: State, edit tx: Tx, id: Text, news: News, day: Date) {
  spec before = (old db).saved_case_of((old tx).user_id, id)
  claim succeeds
    == (before is some(was)
      and was.decided is none
      and are_possible(was.filed, was.track_days.with_news(news, day), none, tx.now))
  claim if succeeds and before is some(was) {
    db.saved_case_of(tx.user_id, id)
        == Case { ..was, track_days: was.track_days.with_news(news, day), confirmed_at: tx.now }
      and db.changes_only_case(old db, id)
  }

  case = undecided_case(db, tx, id)
  track_days = case.track_days.with_news(news, day)
  check_days(case.filed, track_days, none, tx.now)
  db.put_case(id, Case { ..case, track_days, confirmed_at: tx.now }, tx.now)
}

export mutation correct(
  edit db: State,
  edit tx: Tx,
  id: Text,
  change: Edit<CaseDetails>,
) -> CaseDetails {
  spec before = (old db).saved_case_of((old tx).user_id, id)
  claim if before is some(was) and change.over(OwnCase(id, was).details) returns wanted {
    succeeds
      == (are_possible(wanted.filed, wanted.track_days, wanted.decided, tx.now)
        and (wanted.filed == was.filed
          or can_file(old db, tx.user_id, was.permit_id, wanted.filed, tx.now, id)))
  }

  // A correction confirms a case only if it takes back its decision.
  claim if succeeds {
    before is some(was)
      and db.saved_case_of(tx.user_id, id) is some(saved)
      and result == change.over(OwnCase(id, was).details)
      and result.are_those_of(saved)
      and saved.permit_id == was.permit_id
      and saved.confirmed_at
        == (if was.decided is not none and saved.decided is none {
          tx.now
        } else {
          was.confirmed_at
        })
      and db.changes_only_case(old db, id)
  }

  case = db.own_case(tx, id)
  details = change.over(OwnCase(id, case).details)
  CaseDetails { filed, decided, note, wants_reminders, track_days } = details
  check_days(filed, track_days, decided, tx.now)
  if filed != case.filed { check_filing(db, tx, id, case.permit_id, filed) }

  // To take a decision back is to say that you're still waiting.
  is_reopened = case.decided is not none and decided is none
  confirmed_at = if is_reopened { tx.now } else { case.confirmed_at }
  db.put_case(
    id,
    Case { ..case, filed, decided, confirmed_at, note, wants_reminders, track_days },
    tx.now,
  )
  details
}

// Returns the permit that the case is then under.
export mutation move(edit db: State, edit tx: Tx, id: Text, permit_id: Text) -> ListedPermit {
  spec before = (old db).saved_case_of((old tx).user_id, id)
  claim succeeds
    == (before is some(was)
      and (old db).permits.row(permit_id) is some(wanted)
      and (was.permit_id == permit_id
        or (wanted.is_open and is_week_free(old db, tx.user_id, permit_id, was.filed, id))))
  claim if succeeds and before is some(was) {
    db.saved_case_of(tx.user_id, id) == Case { ..was, permit_id }
      and db.changes_only_case(old db, id)
      and result.id == permit_id
      and result.is_as_saved(db)
  }

  // No reminder is put off or sent again, and no mark travels with the case.
  claim db.keeps_other_tables_of(old db)
  claim if fails or before?.permit_id == permit_id { identical(db, old db) }

  case = db.own_case(tx, id)
  permit = permits.find(db, permit_id)
  if case.permit_id == permit_id { return permit }

  check_is_open(permit)
  check_week_is_free(
    db,
    tx,
    id,
    permit_id,
    case.filed,
    "that permit, filed in the same week as this one",
  )
  db.put_case(id, Case { ..case, permit_id }, tx.now)
  permit
}

export mutation delete(edit db: State, edit tx: Tx, seen: Seen<OwnCase>) {
  claim succeeds
    == ((old db).saved_case_of(tx.user_id, seen.value.id) is some(was)
      and seen.value.permit_id == was.permit_id
      and seen.value.details.are_those_of(was))
  claim if succeeds {
    db.saved_case_of(tx.user_id, seen.value.id) is none
      and db.changes_only_case(old db, seen.value.id)
  }

  id = seen.value.id
  seen.check_unchanged(OwnCase(id, db.own_case(tx, id)))
  db.remove_case(id)
}

// The decision may have been recorded on another device since this screen was drawn.
fn undecided_case(db: State, tx: Tx, id: Str) -> Case {
  case = db.own_case(tx, id)
  if case.decided is not none {
    fail calls.invalid("You've already recorded a decision. Edit the case to change that.")
  }

  case
}

fn check_is_open(permit: ListedPermit) {
  if not permit.details.is_open {
    fail calls.invalid("That permit has been closed to new cases.")
  }
}

// Each of a case's days, in the words of a refusal.
table Event    | done: Literal           | in_future: Literal {
  filed        | "filed"                 | "The day you filed can't be in the future."
  decided      | "heard back"            | "The day you heard back can't be in the future."
  fast_tracked | "been fast-tracked"     | "You can't have been fast-tracked on a day in the future."
  asked        | "been asked for papers" | "You can't have been asked for papers on a day in the future."
  sent         | "sent the papers"       | "You can't have sent the papers on a day in the future."
}

// The first mistake is the one that's given, so the order matters.
fn check_days(filed: Date, days: TrackDays, decided: Date?, now: Moment) {
  today = latest_today(now)
  check_day(:filed, filed, today)
  check_day(:decided, decided, today, filed: filed)
  check_day(:fast_tracked, days.fast_tracked, today, filed: filed, decided: decided)
  check_day(:asked, days.asked, today, filed: filed, decided: decided)
  check_day(:sent, days.sent, today, filed: filed, decided: decided)

  sent = days.sent else return
  asked = days.asked
    else fail calls.invalid("If you sent papers, give the day that they were asked for too.")
  if sent < asked {
    fail calls.invalid("You can't have sent the papers before they were asked for.")
  }
}

fn check_day(event: Event, given: Date?, today: Date, filed: Date? = none, decided: Date? = none) {
  day = given else return
  if day > today { fail calls.invalid(event.in_future) }
  if filed is some(first) and day < first {
    fail calls.invalid("You can't have {event.done} before you filed.")
  }

  if decided is some(last) and day > last {
    fail calls.invalid("You can't have {event.done} after you heard back.")
  }
}

// For a filing day that's new or changed.
fn check_filing(db: State, tx: Tx, id: Str, permit_id: Str, filed: Date) {
  if filed.months_until(time.date(tx.now)) >= 12 * max_years_back {
    fail calls.invalid(
      "That's {max_years_back} years ago or more. Check the year in which you filed."
    )
  }

  check_week_is_free(db, tx, id, permit_id, filed, "this permit in that week")
}

// `place` is what a refusal calls the permit and the week.
fn check_week_is_free(db: State, tx: Tx, id: Str, permit_id: Str, filed: Date, place: Literal) {
  if db.own_case_in_week(tx, permit_id, week_of(filed)) is some(other_id) and other_id != id {
    fail calls.invalid(
      "You already have a case for {place}. Applications that you filed together count as one."
    )
  }
}
