// Proves that the queries don't tell anyone else whose a case is. Nothing calls this code.
//
// Each proof asks the same thing of two States that look alike, and compares the replies or the
// refusals. Other people's cases may differ in their applicants, ids, notes and reminders, and may
// have been added in any order. A new query that reads cases needs a proof of its own here.
import server/backend { Now, User }
import ./case_lists { CaseList }
import ./my_cases
import ./permits
import ./queues
import ./state { Case, State }

// They have the same permits and disputed weeks, and the same dates in each queue.
pub spec fn look_alike(one: State, other: State) -> Bool {
  identical(one.permits, other.permits)
    and identical(one.disputes, other.disputes)
    and every permit_id: Text {
      is_permutation(one.saved_timelines(permit_id), other.saved_timelines(permit_id))
    }
}

// The user also has the same cases in both.
pub spec fn look_alike_to(user_id: Str, one: State, other: State) -> Bool {
  look_alike(one, other)
    and (every id: Text {
      one.saved_case_of(user_id, id) == other.saved_case_of(user_id, id)
    })
    and every permit_id: Text {
      is_permutation(
        one.saved_timelines_seen_by(user_id, permit_id),
        other.saved_timelines_seen_by(user_id, permit_id),
      )
    }
}

type Outcome<T, E> = replied(T) | refused(E)

fn outcome<T, E>(ask: fn() -> T fails E) -> Outcome<T, E> {
  :replied(ask() catch refusal { return :refused(refusal) })
}

pub fn a_queue_is_nameless(one: State, other: State, now: Now, permit_id: Text) -> ProofOnly<Bool>
    fails nothing {
  proved require look_alike(one, other)
  claim result

  first = outcome(() => queues.one(one, now, permit_id))
  second = outcome(() => queues.one(other, now, permit_id))
  proof {
    if first is :replied(a) and second is :replied(b) {
      queues.only_one_queue(a, b, one, other, now)
    }
  }

  proof_only(identical(first, second))
}

pub fn the_overview_is_nameless(one: State, other: State, now: Now) -> ProofOnly<Bool>
    fails nothing {
  proved require look_alike(one, other)
  claim result

  first = outcome(() => queues.overview(one, now))
  second = outcome(() => queues.overview(other, now))
  a = queues.queues_for(one, permits.all(one), now)
  b = queues.queues_for(other, permits.all(other), now)
  prove every i, queue in a { identical(queue, b[i]) } by {
    queues.only_one_queue(queue, b[i], one, other, now)
  }

  proof_only(identical(first, second))
}

pub fn a_list_is_nameless(
  user: User,
  one: State,
  other: State,
  now: Now,
  permit_id: Text,
  which: CaseList,
) -> ProofOnly<Bool> fails nothing {
  proved require look_alike_to(user.id, one, other)
  claim result

  first = outcome(() => case_lists.list(user, one, now, permit_id, which))
  second = outcome(() => case_lists.list(user, other, now, permit_id, which))
  proof {
    if first is :replied(a) and second is :replied(b) {
      case_lists.only_one_list(a, b, which, user.id, permit_id, one, other, now)
    }
  }

  proof_only(identical(first, second))
}

pub fn my_cases_are_nameless(user: User, one: State, other: State, now: Now) -> ProofOnly<Bool>
    fails nothing {
  proved require look_alike_to(user.id, one, other), my_cases.has_permits_of(one, user.id)
  claim result

  first = outcome(() => my_cases.list(user, one, now))
  second = outcome(() => my_cases.list(user, other, now))
  proof {
    if first is :replied(a) and second is :replied(b) {
      my_cases.only_one_list(a, b, user.id, none, one, other, now)
    }
  }

  proof_only(identical(first, second))
}

pub fn my_cases_in_a_queue_are_nameless(
  user: User?,
  one: State,
  other: State,
  now: Now,
  permit_id: Text,
) -> ProofOnly<Bool> fails nothing {
  proved require if user is some(me) {
    look_alike_to(me.id, one, other) and my_cases.has_permits_of(one, me.id)
  }

  claim result

  first = outcome(() => my_cases.in_queue(user, one, now, permit_id))
  second = outcome(() => my_cases.in_queue(user, other, now, permit_id))
  proof {
    if user is some(me) and first is :replied(a) and second is :replied(b) {
      my_cases.only_one_list(a, b, me.id, permit_id, one, other, now)
    }
  }

  proof_only(identical(first, second))
}

pub fn my_stale_count_is_nameless(
  user: User?,
  one: State,
  other: State,
  now: Now,
) -> ProofOnly<Bool> fails nothing {
  proved require if user is some(me) { look_alike_to(me.id, one, other) }
  claim result

  first = outcome(() => my_cases.stale_count(user, one, now))
  second = outcome(() => my_cases.stale_count(user, other, now))
  if user is some(me) {
    (a, b) = (one.own_cases(me), other.own_cases(me))
    proof permutation_of_equal_maps(a, b)
  }

  proof_only(identical(first, second))
}

pub fn the_permits_are_nameless(one: State, other: State, id: Text) -> ProofOnly<Bool>
    fails nothing {
  proved require look_alike(one, other)
  claim result

  first = (outcome(() => permits.list(one)), outcome(() => permits.one(one, id)))
  second = (outcome(() => permits.list(other)), outcome(() => permits.one(other, id)))
  proof_only(identical(first, second))
}

// The proofs above would say nothing if States that differ in a secret never looked alike.
pub fn a_case_looks_alike_in_other_hands(
  user: User,
  edit db: State,
  id: Text,
  owner_id: Text,
  changed: Case,
  now: Now,
) -> ProofOnly<Bool> {
  proved require owner_id != user.id, changed.applicant_id != user.id
  proved require db.saved_case_of(owner_id, id) is some(case)
    and case.permit_id == changed.permit_id
    and case.timeline() == changed.timeline()
  claim result

  before = copy db
  db.put_case(id, changed, now)
  prove identical(before.rows_seen_by(user.id), db.rows_seen_by(user.id))
  prove every permit_id: Text {
    identical(before.saved_timelines(permit_id), db.saved_timelines(permit_id))
      and identical(
        before.saved_timelines_seen_by(user.id, permit_id),
        db.saved_timelines_seen_by(user.id, permit_id),
      )
  } by {
    state.timelines_come_from_what_is_seen(before, user.id, permit_id)
    state.timelines_come_from_what_is_seen(db, user.id, permit_id)
  }

  proof_only(look_alike_to(user.id, before, db))
}
