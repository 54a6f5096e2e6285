// Lemmas which show that the order of the saved cases makes no difference to a list.
part of case_lists

proof fn order_of_cases_is_ignored(
  shown: [NamelessCase],
  which: CaseList,
  cases: [NamelessCase],
  reordered: [NamelessCase],
) {
  require is_list_of(shown, which, cases), is_permutation(cases, reordered)

  claim is_list_of(shown, which, reordered)
}

pub proof fn only_one_list(
  a: [NamelessCase],
  b: [NamelessCase],
  which: CaseList,
  user_id: Str,
  permit_id: Str,
  one: State,
  other: State,
  now: Moment,
) {
  spec cases = nameless_cases(one, user_id, permit_id, now)
  spec reordered = nameless_cases(other, user_id, permit_id, now)

  require look_alike_to(user_id, one, other)
  require is_list_of(a, which, cases), is_list_of(b, which, reordered)

  claim a == b

  disputed = one.saved_disputes(permit_id)
  piles.only_one_front(
    one.saved_timelines(permit_id),
    other.saved_timelines(permit_id),
    disputed,
    now,
  )
  front = latest_reached(one.saved_timelines(permit_id), disputed, now)
  permutation_map(
    one.saved_timelines_seen_by(user_id, permit_id),
    other.saved_timelines_seen_by(user_id, permit_id),
    seen => without_name(seen, front, now),
  )

  order_of_cases_is_ignored(a, which, cases, reordered)
  wanted = reordered.filter(it => which.is_for(it))
  prove every x: [NamelessCase] {
    every y: [NamelessCase] {
      if is_permutation(x, wanted)
          and is_permutation(y, wanted)
          and which.is_in_order(x)
          and which.is_in_order(y) {
        identical(x, y)
      }
    }
  } by {
    only_one_order(x, y, which)
  }
}

proof fn only_one_order(a: [NamelessCase], b: [NamelessCase], which: CaseList) {
  require is_permutation(a, b), which.is_in_order(a), which.is_in_order(b)

  claim identical(a, b)

  permutation_sorted(a, b, (x, y) => not which.may_put_first(y, x))
}
