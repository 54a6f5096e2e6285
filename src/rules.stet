// What each of `State.rules` tests, given the State before a change and after it.
part of state

// An account gets its row in `names` in the change that adds it, which is how this finds it.
fn new_accounts_have_own_mailboxes(tx: saved_state.Tx, before: State, after: State) -> Bool {
  after.names.all_changes(before.names, (id, old_name, _) => {
    // The admin whom the server is started with is the only one who adds themselves.
    is_starting_admin = id == tx.user_id and tx.role >= Role.admin.rank()
    old_name is not none or is_starting_admin or not shares_mailbox(tx.members, id)
  })
}

fn new_accounts_have_ascii_addresses(tx: saved_state.Tx, before: State, after: State) -> Bool {
  after.names.all_changes(before.names, (id, old_name, _) => {
    member = tx.members.get(id) else return true
    old_name is not none or member.name.bytes.is_ascii()
  })
}

fn shares_mailbox(everyone: members.Members, id: Str) -> Bool {
  member = everyone.get(id) else return false
  mailbox = mailbox_key(member.name)
  everyone.list().items.any(other => other.id != id and mailbox_key(other.name) == mailbox)
}

fn inviters_are_active_admins(tx: saved_state.Tx, after: State) -> Bool {
  after.inviters.all()
    .values()
    .all(
      id => tx.members.get(id) is some(inviter)
        and inviter.role >= Role.admin.rank()
        and not inviter.disabled
    )
}

fn permits_are_untouched(before: State, after: State) -> Bool {
  after.permits.all_changes(before.permits, (_, _, _) => false)
}

fn new_names_have_no_controls(before: State, after: State) -> Bool {
  after.permits.all_new_values(before.permits, it => it.name, name => not name.has_controls())
    and after.permits.all_new_values(
      before.permits,
      it => it.office,
      name => not name.has_controls(),
    )
}

fn disputes_are_untouched(before: State, after: State) -> Bool {
  after.disputes.all_changes(before.disputes, (_, _, _) => false)
}

fn cases_are_untouched(before: State, after: State) -> Bool {
  after.cases.all_changes(before.cases, (_, _, _) => false)
}

fn changes_only_cases_of(user_id: Str, before: State, after: State) -> Bool {
  after.cases.all_old_rows(before.cases, case => case.applicant_id == user_id)
    and after.cases.all_new_values(before.cases, case => case.applicant_id, id => id == user_id)
}

fn has_no_dates_after(today: Date, before: State, after: State) -> Bool {
  after.cases.all_new_values(before.cases, it => it.filed, day => day <= today)
    and after.cases.all_new_values(before.cases, it => it.decided, day => (day else today) <= today)
    and after.cases.all_new_values(
      before.cases,
      it => it.track_days,
      days => {
        (days.fast_tracked else today) <= today
          and (days.asked else today) <= today
          and (days.sent else today) <= today
      },
    )
}

fn confirms_only_at(now: Moment, before: State, after: State) -> Bool {
  after.cases.all_new_values(before.cases, case => case.confirmed_at, at => at == now)
}

fn cases_join_only_open_permits(before: State, after: State) -> Bool {
  after.cases.all_new_values(
    before.cases,
    case => case.permit_id,
    id => after.permits.get(id)?.is_open == true,
  )
}

fn moves_change_only_the_permit(before: State, after: State) -> Bool {
  after.cases.all_changes(before.cases, (_, old_case, new_case) => {
    (some(was), some(saved)) = (old_case, new_case) else return true
    saved.permit_id == was.permit_id or saved == Case { ..was, permit_id: saved.permit_id }
  })
}

fn accounts_are_within_limit(before: State, after: State) -> Bool {
  after.cases.all_new_values(
    before.cases,
    case => case.applicant_id,
    id => after.cases.count_by(it => it.applicant, id) <= max_cases_each,
  )
}
