// Each scene is played in two worlds that differ only in a secret, and fails if an outsider is sent
// anything different. Unlike the proofs, that covers every route, and the mutations' refusals.
import calls { Edit, Seen }
import server/scenarios { Reply, TestClient, anonymous, wait }
import server/two_worlds
import ../share/tracks { News }
import ../share/weeks { day, week_of }
import ./cases { CaseDetails, OwnCase }
import ./helpers {
  code_to_join, dates, file, invited, joined, listed, post_join, queue_of, signed_in,
}
import ./main { play }
import ./people

with scenarios

// What only the applicant may know.
data Secret { name: Text, note: Text, wants_reminders: Bool }

const anns = Secret { name: "ann", note: "Receipt 17", wants_reminders: true }
const bos = Secret { name: "bo", note: "", wants_reminders: false }

fn Secret.details(self, filed: Str, decided: Str? = none) -> CaseDetails {
  CaseDetails { ..dates(filed, decided), note: @note, wants_reminders: @wants_reminders }
}

fn Secret.add(self, permit_id: Str, filed: Str) -> Reply {
  signed_in(@name).post_call(Server.cases.add(permit_id, @details(filed)))
}

// The reply has the id of the decided case.
fn Secret.add_each_kind(self, permit_id: Str) -> Reply {
  applicant = signed_in(@name)
  _skipped = @add(permit_id, "2026-12-09")

  decided = @add(permit_id, "2027-01-06")
  applicant.send(Server.cases.record_decision(decided.text_at(""), day("2027-03-10")))

  corrected = file(applicant, permit_id, "2027-02-24")
  change = Edit.of(dates("2027-02-24"), @details("2027-01-13"))
  _ = applicant.send(Server.cases.correct(corrected, change))

  reopened = file(applicant, permit_id, "2027-01-20", "2027-03-10")
  taking_back = Edit.of(dates("2027-01-20", "2027-03-10"), @details("2027-01-20"))
  _ = applicant.send(Server.cases.correct(reopened, taking_back))
  decided
}

fn outsiders() -> List<TestClient> { [signed_in("cy"), signed_in("admin"), anonymous()] }

fn read_every_list(reader: TestClient, permit_id: Str) {
  weeks = reader.send(Server.queues.one(permit_id)).piles.map(it => CaseList.filed_in(it.week))
  for which in weeks + [:next_in_line, :skipped, :latest_decisions] {
    _ = reader.post_call(Server.case_lists.list(permit_id, which))
  }
}

// A refusal mustn't say whether the guess is right.
fn try_to_change(outsider: TestClient, guess: OwnCase) {
  _ = outsider.post_call(Server.cases.confirm(guess.id))
  _ = outsider.post_call(Server.cases.record_decision(guess.id, day("2027-03-11")))
  for news in News.all {
    _ = outsider.post_call(Server.cases.record_news(guess.id, news, day("2027-02-05")))
  }

  _ = outsider.post_call(Server.cases.correct(guess.id, Edit.of(guess.details, guess.details)))
  _ = outsider.post_call(Server.cases.move(guess.id, guess.permit_id))
  _ = outsider.post_call(Server.cases.delete(Seen.of(guess)))
}

test "a case that's silent, skipped, decided, corrected or a disabled account's is nameless too" {
  set_time_limit(5m)
  two_worlds.run(play, worlds => {
    (_, bo, _, work) = (invited("ann"), joined("bo"), joined("cy"), listed("Work"))
    _silent = worlds.secretly_either(
      owner: bo,
      outsiders: outsiders(),
      () => anns.add(work, "2026-12-02"),
      () => bos.add(work, "2026-12-02"),
    )

    // Sessions don't last this long, so everyone signs in again.
    wait(24h * 30)
    for other in [signed_in("cy"), joined("di")] {
      _ = file(other, work, "2027-01-06", "2027-03-10")
    }

    watchers = outsiders()
    decided = worlds.secretly_either(
      owner: signed_in("bo"),
      outsiders: watchers,
      () => anns.add_each_kind(work),
      () => bos.add_each_kind(work),
    )

    for watcher in watchers { read_every_list(watcher, work) }
    signed_in("admin").send(Server.people.set_disabled("ann@example.com", true))

    guess = OwnCase {
      id: decided.text_at(""),
      permit_id: work,
      details: anns.details("2027-01-06", "2027-03-10"),
    }

    for watcher in watchers {
      read_every_list(watcher, work)
      try_to_change(watcher, guess)
    }

    queue = queue_of(work)
    expect queue.piles.map(it => (it.decided, it.waiting, it.silent))
      == [(0, 0, 1), (0, 1, 0), (3, 0, 0), (0, 1, 0), (0, 1, 0)]
    expect watchers[0].send(Server.case_lists.list(work, :skipped)).size == 1
  })
}

// The reply has the id of the case on the papers track.
fn Secret.add_each_track(self, permit_id: Str) -> Reply {
  (fast, papers) = (@add(permit_id, "2027-01-06"), @add(permit_id, "2027-01-13"))
  applicant = signed_in(@name)
  applicant.send(Server.cases.record_news(fast.text_at(""), :fast_tracked, day("2027-02-01")))
  applicant.send(Server.cases.record_news(papers.text_at(""), :asked, day("2027-02-01")))
  applicant.send(Server.cases.record_news(papers.text_at(""), :sent, day("2027-02-10")))
  papers
}

test "a case that was fast-tracked or asked for papers is nameless too" {
  set_time_limit(5m)
  two_worlds.run(play, worlds => {
    (_, bo, _, work) = (invited("ann"), joined("bo"), joined("cy"), listed("Work"))
    watchers = outsiders()
    papers = worlds.secretly_either(
      owner: bo,
      outsiders: watchers,
      () => anns.add_each_track(work),
      () => bos.add_each_track(work),
    )

    for watcher in watchers {
      read_every_list(watcher, work)
      try_to_change(watcher, OwnCase {
        id: papers.text_at(""),
        permit_id: work,
        details: anns.details("2027-01-13"),
      })
    }

    expect queue_of(work).piles.map(it => (it.fast_tracked, it.held)) == [(1, 0), (0, 1)]
  })
}

// The reply has the id of the case.
fn Secret.add_and_move(self, first_id: Str, second_id: Str) -> Reply {
  added = @add(first_id, "2027-01-06")
  _ = signed_in(@name).send(Server.cases.move(added.text_at(""), second_id))
  added
}

test "a case that was moved is nameless too" {
  set_time_limit(5m)
  two_worlds.run(play, worlds => {
    (_, bo, _) = (invited("ann"), joined("bo"), joined("cy"))
    (work, study, watchers) = (listed("Work"), listed("Study"), outsiders())
    moved = worlds.secretly_either(
      owner: bo,
      outsiders: watchers,
      () => anns.add_and_move(work, study),
      () => bos.add_and_move(work, study),
    )

    for watcher in watchers {
      for permit_id in [work, study] {
        read_every_list(watcher, permit_id)
        _ = watcher.post_call(Server.cases.move(moved.text_at(""), permit_id))
      }
    }

    expect [work, study].map(id => queue_of(id).piles.size) == [0, 1]
  })
}

// Each person reports the same filing day, an hour after the one before.
fn add_in_turn(permit_id: Str, reports: [(Str, Str?)]) -> Reply {
  replies = reports.map(((name, decided)) => {
    wait(1h)
    signed_in(name).post_call(Server.cases.add(permit_id, dates("2027-01-06", decided)))
  })

  replies[0]
}

test "nobody else is told which case was added first, or at what time of day" {
  set_time_limit(5m)
  two_worlds.run(play, worlds => {
    (ann, _, _, work) = (joined("ann"), invited("bo"), joined("cy"), listed("Work"))
    watchers = outsiders()
    _ = worlds.secretly_either(
      owner: ann,
      outsiders: watchers,
      () => add_in_turn(work, [("ann", none), ("bo", "2027-03-01")]),
      () => add_in_turn(work, [("bo", "2027-03-01"), ("ann", none)]),
    )

    for watcher in watchers { read_every_list(watcher, work) }
    expect watchers[0].send(
      Server.case_lists.list(work, :filed_in(week_of(day("2027-01-06"))))
    ).size == 2
  })
}

// Each person joins with their code, and adds a case at once. A scene needs someone who can tell
// the worlds apart, so Di writes down who came first.
fn join_in_turn(permit_id: Str, newcomers: [(Str, Text)]) -> Reply {
  for (name, code) in newcomers {
    wait(20m)
    _ = post_join(name, code)
    _ = file(signed_in(name), permit_id, "2027-01-06")
  }

  Secret { name: "di", note: newcomers[0].0, wants_reminders: true }.add(permit_id, "2027-01-06")
}

test "a case can't be traced to an account by when that joined, not even by the admin" {
  set_time_limit(5m)

  // The outsiders would sign in with Ann's or Bo's password, and then they aren't outsiders.
  two_worlds.run(play, except: ["POST /_calls/account/sign_in"], worlds => {
    (di, _, work) = (invited("di"), joined("cy"), listed("Work"))
    wait(14h + 30m)  // so that they join on either side of midnight
    (anns_code, bos_code) = (code_to_join("ann"), code_to_join("bo"))
    _ = worlds.secretly_either(
      owner: di,
      outsiders: outsiders(),
      () => join_in_turn(work, [("ann", anns_code), ("bo", bos_code)]),
      () => join_in_turn(work, [("bo", bos_code), ("ann", anns_code)]),
    )
  })
}
