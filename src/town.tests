// A small queue that several files of scenes share. Its answers were worked out by hand.
//
//   Week of   Decided  Waiting  Silent
//   Nov 2        3        1       0     reached, and Di seems skipped
//   Nov 9        1        1       1     only two are counted, and Bo seems skipped
//   Nov 23       2        1       1     the front, but only because Di is left out
//   Nov 30       2        2       0     half isn't over half
//   Jan 11       0        1       0
//
// It's Wednesday, March 31, 2027 by the time that it has been built.
import calls
import server/scenarios { TestClient, anonymous, wait }
import ../share/weeks { monday_of }
import ./case_lists
import ./helpers { file, joined, listed, queue_of, signed_in }
import ./queues

pub data Town { work: Text, ann: TestClient, bo: TestClient, cy: TestClient, di: TestClient }

pub fn Town.new() -> Town {
  work = listed("Work")
  _ = file(joined("cy"), work, "2026-11-11")
  _ = file(joined("di"), work, "2026-11-26")
  wait(24h * 30)

  (ann, bo, cy, di) = (joined("ann"), joined("bo"), signed_in("cy"), signed_in("di"))
  _ = file(ann, work, "2027-01-12")
  _ = file(ann, work, "2026-11-02", "2027-01-11")
  _ = file(ann, work, "2026-11-09", "2027-02-22")
  _ = file(ann, work, "2026-11-23", "2027-03-15")
  _ = file(ann, work, "2026-11-30", "2027-03-29")
  _ = file(bo, work, "2026-11-04", "2027-02-10")
  _ = file(bo, work, "2026-11-15")
  _ = file(bo, work, "2026-11-24", "2027-03-18")
  _ = file(bo, work, "2026-12-01", "2027-03-30")
  _ = file(cy, work, "2026-11-08", "2027-02-17")
  _ = file(cy, work, "2026-11-29")
  _ = file(cy, work, "2026-12-02")
  _ = file(di, work, "2026-11-03")
  _ = file(di, work, "2026-12-06")
  Town { work, ann, bo, cy, di }
}

pub fn Town.applicants(self) -> List<TestClient> { [@ann, @bo, @cy, @di] }
pub fn Town.queue_page(self) -> Text { "/queues/{@work}" }

// The front's Monday, how many seem skipped, and the typical wait.
pub fn figures(town: Town) -> Text { figures_of(town, town.work) }

pub fn figures_of(town: Town, permit_id: Str) -> Text {
  queue = queue_of(permit_id)
  expect anonymous().send(Server.queues.overview()).any(office => office.queues.has(queue))
  expect town.ann.send(Server.case_lists.list(permit_id, :skipped)).size == queue.skipped_count
  (some(front), some(typical)) = (queue.front, queue.typical_wait) else return "unknown"
  "{monday_of(front)}, {queue.skipped_count} skipped, {typical.days} days of {typical.decision_count}"
}
