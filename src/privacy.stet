// Proves that no query's reply or refusal tells anyone else whose a case is. Nothing calls this.
//
// Each proof asks the same thing of two States that have the same nameless dates, and the same
// cases of the asker's. Every other case may differ in its applicant, id, note and reminders, and
// they may have been added in any order. A new query that reads cases needs a proof of its own
// here.
import server/backend { Now, Staff, User }
import ../share/piles { Pile, are_piles_of, latest_reached }
import ./case_lists { CaseList, NamelessCase, is_list_of, nameless_cases }
import ./permits
import ./queues { Queue }
import ./state { Case, State }
import ./typical_wait

spec fn look_alike(one: State, other: State) -> Bool {
  identical(one.permits, other.permits) and every permit_id: Text {
    is_permutation(one.saved_timelines(permit_id), other.saved_timelines(permit_id))
  }
}

spec fn look_alike_to(user: User, one: State, other: State) -> Bool {
  look_alike(one, other)
    and (every id: Text {
      one.saved_case_of(user.id, id) == other.saved_case_of(user.id, id)
    })
    and every permit_id: Text {
      is_permutation(
        one.saved_timelines_seen_by(user.id, permit_id),
        other.saved_timelines_seen_by(user.id, permit_id),
      )
    }
}

type Outcome<T, E> = replied(T) | refused(E)

fn outcome<T, E>(ask: fn() -> T fails E) -> Outcome<T, E> {
  :replied(ask() catch refusal { return :refused(refusal) })
}

pub fn a_queue_is_nameless(one: State, other: State, now: Now, permit_id: Text) -> ProofOnly<Bool>
    fails nothing {
  proved require look_alike(one, other)
  claim result

  first = outcome(() => queues.one(one, now, permit_id))
  second = outcome(() => queues.one(other, now, permit_id))
  proof {
    if first is :replied(a) and second is :replied(b) {
      queues.only_one_queue(
        a,
        b,
        one.saved_timelines(permit_id),
        other.saved_timelines(permit_id),
        now,
      )
    }
  }

  proof_only(identical(first, second))
}

pub fn a_list_is_nameless(
  user: User,
  one: State,
  other: State,
  now: Now,
  permit_id: Text,
  which: CaseList,
) -> ProofOnly<Bool> fails nothing {
  proved require look_alike_to(user, one, other)
  claim result

  first = outcome(() => case_lists.list(user, one, now, permit_id, which))
  second = outcome(() => case_lists.list(user, other, now, permit_id, which))
  proof {
    piles.only_one_front(one.saved_timelines(permit_id), other.saved_timelines(permit_id), now)
    front = latest_reached(one.saved_timelines(permit_id), now)
    permutation_map(
      one.saved_timelines_seen_by(user.id, permit_id),
      other.saved_timelines_seen_by(user.id, permit_id),
      seen => case_lists.without_name(seen, front, now),
    )
    if first is :replied(a) and second is :replied(b) {
      case_lists.only_one_list(
        a,
        b,
        which,
        nameless_cases(one, user.id, permit_id, now),
        nameless_cases(other, user.id, permit_id, now),
      )
    }
  }

  proof_only(identical(first, second))
}

// The proofs above would say nothing if States that differ in a secret never looked alike.
pub fn a_case_looks_alike_in_other_hands(
  user: User,
  edit db: State,
  id: Text,
  owner_id: Text,
  changed: Case,
  now: Now,
) -> ProofOnly<Bool> {
  proved require owner_id != user.id, changed.applicant_id != user.id
  proved require db.saved_case_of(owner_id, id) is some(case)
    and case.permit_id == changed.permit_id
    and case.timeline() == changed.timeline()
  claim result

  before = copy db
  db.put_case(id, changed, now)
  prove identical(before.rows_seen_by(user.id), db.rows_seen_by(user.id))
  prove every permit_id: Text {
    identical(before.saved_timelines(permit_id), db.saved_timelines(permit_id))
      and identical(
        before.saved_timelines_seen_by(user.id, permit_id),
        db.saved_timelines_seen_by(user.id, permit_id),
      )
  } by {
    state.timelines_come_from_what_is_seen(before, user.id, permit_id)
    state.timelines_come_from_what_is_seen(db, user.id, permit_id)
  }

  proof_only(look_alike_to(user, before, db))
}
