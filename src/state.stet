// What the server saves, and the rules that it follows. Rows are held in memory, and each change is
// synced to a log on disk before the reply is sent.
part access
part permit_names
part proofs/access
part rules

import calls
import time { Date }
import unicode
import server/backend { User }
import server/members
import server/saved_state
import server/store
import ../share/timeline { Timeline, remind_after }
import ../share/tracks { TrackDays }
import ../share/weeks { Week, week_of }
import ./mailboxes { mailbox_key }
import ./roles { Role }

// A form shows the message that follows each `where`.
pub type UserName = Text
  where not it.is_blank() and it.char_count() <= 100, "Enter a name of up to 100 characters."

pub type OfficeName = Text
  where not it.is_blank() and it.char_count() <= 80, "Name the office, in up to 80 characters."

pub type PermitName = Text
  where not it.is_blank() and it.char_count() <= 80, "Name the permit, in up to 80 characters."

pub type Advice = Text where it.char_count() <= 600, "Keep the advice to 600 characters."

// `advice` tells someone who seems to have been skipped what they can do about it.
pub data Permit { office: OfficeName, name: PermitName, advice: Advice, is_open: Bool }

pub data PermitIndexes { name: store.Index<(Text, Text)> }

pub PermitIndexes is store.Indexes<Text, Permit> {
  fn add_keys(edit self, _id: Text, permit: Permit) { @name.add_unique(permit.name_key()) }
}

pub type Note = Text where it.char_count() <= 200, "Keep the note to 200 characters."

pub const max_cases_each = 20

// `confirmed_at` is when the applicant last said that they were waiting.
pub data Case {
  applicant_id: Text,
  permit_id: Text,
  filed: Date,
  decided: Date?,
  confirmed_at: Moment,
  note: Note,
  wants_reminders: Bool,
  track_days: TrackDays = TrackDays {},
} where (decided else filed) >= filed and track_days.are_in_order(filed, decided)

// The mutations refuse such dates first, so no other proof would miss the `where` above.
pub proof fn nobody_hears_back_before_filing(case: Case) {
  claim if case.decided is some(decided) { case.filed <= decided }
}

pub proof fn a_cases_days_are_in_order(case: Case) {
  spec days = case.track_days
  claim every given in [days.fast_tracked, days.asked, days.sent] {
    if given is some(day) { case.filed <= day <= (case.decided else day) }
  }

  claim if days.sent is some(sent) { days.asked is some(asked) and asked <= sent }
}

pub fn Case.timeline(self) -> Timeline {
  // The queries and their claims both call this, so only this claim would notice a mistake in it.
  claim result.filed == @filed
    and result.decided == @decided
    and result.confirmed_at == @confirmed_at
    and result.track_days == @track_days

  Timeline {
    filed: @filed,
    decided: @decided,
    confirmed_at: @confirmed_at,
    track_days: @track_days,
  }
}

fn Case.reminder_time(self) -> Moment? {
  if @wants_reminders and @decided is none { @confirmed_at + remind_after } else { none }
}

pub data CaseIndexes {
  applicant: store.Index<Text>,
  permit: store.Index<Text>,
  place: store.Index<(Text, Text, Int)>,
}

pub CaseIndexes is store.Indexes<Text, Case> {
  fn add_keys(edit self, _id: Text, case: Case) {
    @applicant.add(case.applicant_id)
    @permit.add(case.permit_id)

    // An account has one place in a week's pile, so it takes three to make a week reached.
    @place.add_unique((case.applicant_id, case.permit_id, week_of(case.filed)))
  }
}

pub data ReminderIndexes { due: store.Due }

pub ReminderIndexes is store.Indexes<Text, Moment> {
  fn add_keys(edit self, _case_id: Text, at: Moment) { @due.add(at) }
}

// The date in the time zone that's furthest ahead, since an applicant may be in any of them.
pub fn latest_today(now: Moment) -> Date {
  // A day begins first in Kiribati, 14 hours before it does in UTC. Dates stop at the year 9999.
  claim if 0 < time.date(now).year < 9999 { 0h <= now - (result.start_of_day() - 14h) < 24h }

  time.date(now + 14h)
}

pub type State {
  pub names: store.Table<Text, UserName> = store.Table(),  // by user id
  pub permits: store.Table<Text, Permit, store.InMemory, PermitIndexes> = store.Table(),  // by id
  cases: store.Table<Text, Case, store.InMemory, CaseIndexes> = store.Table(),  // by id

  // The filing weeks that are disputed, by permit id and week. A row doesn't say who marked it.
  pub disputes: store.Table<(Text, Week), ()> = store.Table(),

  // When each case's next reminder is due. It's apart, so that sending one doesn't edit the case.
  reminders: store.Table<Text, Moment, store.InMemory, ReminderIndexes> = store.Table(),

  // The id of the admin who last sent each unaccepted invitation, by the invitee's id. Invitations
  // from before this table have no row.
  pub inviters: store.Table<Text, Text> = store.Table(),
}

pub State is store.Tables

// A permit's disputed weeks, oldest first.
pub spec fn State.saved_disputes(self, permit_id: Str) -> [Week] {
  @disputes.entries().map(it => it.0).filter(((id, _)) => id == permit_id).map(((_, week)) => week)
}

pub fn State.disputed_weeks(self, permit_id: Str) -> List<Week> {
  claim identical(result, @saved_disputes(permit_id))
  claim every week: Week { result.has(week) == @disputes.has((permit_id, week)) }

  keys = @disputes.keys_in(:under(permit_id))
  spec saved = @disputes.entries().map(it => it.0).filter(((id, _)) => id == permit_id)
  proof same_members_sorted(keys, saved, (a, b) => a < b)
  keys.map(((_, week)) => week)
}

pub const database = saved_state.Database<State>.new()

// Users sign in with an email address that they've shown is theirs. Their session is in a cookie.
pub const store_options: saved_state.Options = saved_state.Options {
  members: members.Options {
    token_transport: :cookie,
    names: :confirmed_emails,
    // So that an admin who leaves can be removed by another.
    top_role: Role.admin.rank(),
  },
}

pub State is saved_state.Stored {
  keeps_members = true
  keeps_jobs = true
  staff_role = Role.moderator.rank()  // The lowest rank for an export that takes `Staff`.

  // This runs after every change, whichever mutation, job or sign-up made it. If a rule is broken,
  // nothing is saved.
  fn rules(before: State, after: State, edit tx: saved_state.Tx) {
    // A new table won't compile until it's listed here. Give it its rules in rules.stet.
    // `reminders` has none. It's private to this module, and main.stet says who may use it.
    State { names, inviters: _, permits: _, disputes: _, cases: _, reminders: _ } = after

    // This one stays here, since a function only passes its helpers' proofs on to the routes if it
    // has a `proved require` of its own.
    only_own_name = names.all_changes(before.names, (member_id, _, _) => member_id == tx.user_id)
    kept_own_name = tx.keeps_rule(
      "only an admin can set someone else's name",
      only_own_name or tx.role >= Role.admin.rank(),
    )
    proved require kept_own_name

    guarded_account_rules(before, after, edit tx)
    proved_permit_rules(before, after, edit tx)
    proved_dispute_rules(before, after, edit tx)
    proved_case_rules(before, after, edit tx)
  }

  // These are proved of every change too, and tested on the rows that a release starts with.
  fn invariants(before: State, after: State, edit checks: saved_state.Checks) {
    State { permits, cases, disputes, .. } = after
    has_permit = cases.all_new_values(before.cases, case => case.permit_id, id => permits.has(id))
      and permits.all_changes(
        before.permits,
        (id, _, _) => permits.has(id) or cases.count_by(it => it.permit, id) == 0,
      )
    kept_has_permit = checks.keeps_rule("every case's permit is listed", has_permit)
    proved require kept_has_permit

    dispute_has_permit = disputes.all_changes(
      before.disputes,
      ((id, _), _, mark) => mark is none or permits.has(id),
    )
      and permits.all_changes(
        before.permits,
        (id, _, _) => permits.has(id) or disputes.count_under(id) == 0,
      )
    kept_dispute_has_permit =
      checks.keeps_rule("every disputed week's permit is listed", dispute_has_permit)
    proved require kept_dispute_has_permit
  }
}
