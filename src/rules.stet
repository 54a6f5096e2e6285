// The rest of `State.rules`, table by table. Every one of them is tested as a change is saved.
// - A rule that's *proved* has `keeps_rule`, and no route or job can break it. Those are the rules
//   that look only at State, and at who is calling and when.
// - A rule that's only *guarded* has `guard_rule`. Those look at the accounts in `tx.members`,
//   which Stet's own code changes in ways that our proofs don't follow.
//
// state.stet has what's true of all the rows, in a `where`, a unique index or `State.invariants`.
part of state

// ## Accounts and their inviters

fn guarded_account_rules(before: State, after: State, edit tx: saved_state.Tx) {
  // This is what refuses a join or an invitation, so routes are meant to break it. It isn't an
  // invariant, since accounts that already share a mailbox go on working.
  tx.guard_rule(
    "a mailbox gets one account",
    all_new_accounts(tx, before, after, it => is_starting_admin(tx, it) or has_own_mailbox(tx, it)),
    message: "That mailbox already has an account or an invitation. Capitals don't make it another mailbox, and nor does anything from a “+” up to the “@”.",
  )

  tx.guard_rule(
    "a new account's address is ASCII",
    all_new_accounts(tx, before, after, it => it.name.bytes.is_ascii()),
  )

  // It takes an admin to invite someone or to remove an admin, so other changes skip this walk.
  tx.guard_rule(
    "an invitation's last sender is an active admin",
    tx.role < Role.admin.rank() or inviters_are_active_admins(tx, after),
  )
}

// An account gets its row in `names` in the change that adds it, which is how this finds it.
fn all_new_accounts(
  tx: saved_state.Tx,
  before: State,
  after: State,
  holds: fn(members.Member) -> Bool,
) -> Bool {
  after.names.all_changes(before.names, (id, old_name, _) => {
    old_name is not none or tx.members.get(id) is not some(member) or holds(member)
  })
}

// The admin whom the server is started with is the only one who adds themselves.
fn is_starting_admin(tx: saved_state.Tx, member: members.Member) -> Bool {
  member.id == tx.user_id and tx.role >= Role.admin.rank()
}

fn has_own_mailbox(tx: saved_state.Tx, member: members.Member) -> Bool {
  mailbox = mailbox_key(member.name)
  tx.members.list().items.all(other => other.id == member.id or mailbox_key(other.name) != mailbox)
}

fn inviters_are_active_admins(tx: saved_state.Tx, after: State) -> Bool {
  after.inviters.all()
    .values()
    .all(
      id => tx.members.get(id) is some(inviter)
        and inviter.role >= Role.admin.rank()
        and not inviter.disabled
    )
}

// ## Permits

fn proved_permit_rules(before: State, after: State, edit tx: saved_state.Tx) {
  kept_permits = tx.keeps_rule(
    "only a moderator changes the list of permits",
    permits_are_untouched(before, after) or tx.role >= Role.moderator.rank(),
  )
  proved require kept_permits

  // This isn't a `where` on the names, since some that are saved would break it.
  kept_names = tx.keeps_rule(
    "a new or changed name of a permit or an office has no control character",
    new_names_have_no_controls(before, after),
  )
  proved require kept_names
}

fn permits_are_untouched(before: State, after: State) -> Bool {
  after.permits.all_changes(before.permits, (_, _, _) => false)
}

fn new_names_have_no_controls(before: State, after: State) -> Bool {
  after.permits.all_new_values(before.permits, it => it.name, name => not name.has_controls())
    and after.permits.all_new_values(
      before.permits,
      it => it.office,
      name => not name.has_controls(),
    )
}

// ## Disputes

fn proved_dispute_rules(before: State, after: State, edit tx: saved_state.Tx) {
  kept_disputes = tx.keeps_rule(
    "only a moderator marks a week or lifts a mark, and that changes no case",
    disputes_are_untouched(before, after)
      or (tx.role >= Role.moderator.rank() and cases_are_untouched(before, after)),
  )
  proved require kept_disputes
}

fn disputes_are_untouched(before: State, after: State) -> Bool {
  after.disputes.all_changes(before.disputes, (_, _, _) => false)
}

fn cases_are_untouched(before: State, after: State) -> Bool {
  after.cases.all_changes(before.cases, (_, _, _) => false)
}

// ## Cases

fn proved_case_rules(before: State, after: State, edit tx: saved_state.Tx) {
  kept_own_cases = tx.keeps_rule(
    "only its applicant adds, changes or deletes a case",
    changes_only_cases_of(tx.user_id, before, after),
  )
  proved require kept_own_cases

  kept_dates = tx.keeps_rule(
    "none of a case's days is in the future",
    has_no_dates_after(latest_today(tx.now), before, after),
  )
  proved require kept_dates

  kept_confirmations = tx.keeps_rule(
    "a confirmation has the time at which it was made",
    confirms_only_at(tx.now, before, after),
  )
  proved require kept_confirmations

  kept_queues = tx.keeps_rule(
    "a case is only added or moved to an open permit",
    cases_join_only_open_permits(before, after),
  )
  proved require kept_queues

  kept_moves = tx.keeps_rule(
    "a case that's moved changes in no other way",
    moves_change_only_the_permit(before, after),
  )
  proved require kept_moves

  kept_limit = tx.keeps_rule(
    "an account has a limited number of cases",
    accounts_are_within_limit(before, after),
  )
  proved require kept_limit
}

fn changes_only_cases_of(user_id: Str, before: State, after: State) -> Bool {
  after.cases.all_old_rows(before.cases, case => case.applicant_id == user_id)
    and after.cases.all_new_values(before.cases, case => case.applicant_id, id => id == user_id)
}

fn has_no_dates_after(today: Date, before: State, after: State) -> Bool {
  after.cases.all_new_values(before.cases, it => it.filed, day => day <= today)
    and after.cases.all_new_values(before.cases, it => it.decided, day => (day else today) <= today)
    and after.cases.all_new_values(
      before.cases,
      it => it.track_days,
      days => {
        (days.fast_tracked else today) <= today
          and (days.asked else today) <= today
          and (days.sent else today) <= today
      },
    )
}

fn confirms_only_at(now: Moment, before: State, after: State) -> Bool {
  after.cases.all_new_values(before.cases, case => case.confirmed_at, at => at == now)
}

fn cases_join_only_open_permits(before: State, after: State) -> Bool {
  after.cases.all_new_values(
    before.cases,
    case => case.permit_id,
    id => after.permits.get(id)?.is_open == true,
  )
}

fn moves_change_only_the_permit(before: State, after: State) -> Bool {
  after.cases.all_changes(before.cases, (_, old_case, new_case) => {
    (some(was), some(saved)) = (old_case, new_case) else return true
    saved.permit_id == was.permit_id or saved == Case { ..was, permit_id: saved.permit_id }
  })
}

fn accounts_are_within_limit(before: State, after: State) -> Bool {
  after.cases.all_new_values(
    before.cases,
    case => case.applicant_id,
    id => after.cases.count_by(it => it.applicant, id) <= max_cases_each,
  )
}
