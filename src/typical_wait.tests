import test_tabs { css }
import server/scenarios
import ./helpers { file, joined, listed }
import ./main { play }
import ./town { Town }

// Each decision is how many days it took, and how many days ago it came.
fn typical(decisions: [(Int, Int)]) -> Int? {
  cases = decisions.map(((took, ago)) => Timeline {
    filed: Date.from_day_number(-ago - took),
    decided: Date.from_day_number(-ago),
    confirmed_at: Moment.epoch(),
  })

  typical_wait_of(cases, :ordinary, [], Date.from_day_number(0))?.days
}

test "it takes three decisions in the last sixty days" {
  expect typical([]) is none
  expect typical([(900, 0), (10, 5), (20, 60)]) == 20
  expect typical([(900, 0), (10, 5), (20, 61)]) is none
}

test "of an even number of waits, it's the shorter of the middle two" {
  expect typical([(40, 0), (10, 0), (30, 0), (20, 0)]) == 20
}

test "a decision counts on a day that hasn't yet begun in UTC" {
  expect typical([(10, -1), (20, 0), (30, 0)]) == 20
}

test "no more than half of the waits are longer, and no more than half are shorter" (
  waits: List<u8>,
) {
  days = typical(waits.map(took => (Int(took), 0)))
  expect (days is none) == (waits.size < 3)
  middle = days else return
  expect 2 * waits.count(took => Int(took) > middle) <= waits.size
  expect 2 * waits.count(took => Int(took) < middle) <= waits.size
}

test "an applicant behind the front is given a likely day, unless that has passed"
    with scenarios, test_tabs {
  play(() => {
    town = Town()
    ann = town.ann.open_tab(town.queue_page())
    expect ann.is_visible("112 days") and ann.is_visible("The median of 7 recent decisions")
    expect ann.texts(css(".estimate"))
      == ["If yours takes as long as recent ones, you'd hear around May 4, 2027."]
    expect town.cy.open_tab("/cases").count(css(".estimate")) == 0
  })
}

test "a likely day is still shown on the day itself" with scenarios, test_tabs {
  (filed, estimate_count) = each(("2027-02-09", 1), ("2027-02-08", 0))
  play(() => {
    (work, ann, bo) = (listed("Work"), joined("ann"), joined("bo"))
    for (from, to) in [("01-01", "01-21"), ("01-08", "01-28"), ("02-01", "02-21")] {
      _ = file(ann, work, "2027-{from}", "2027-{to}")
    }

    _ = file(bo, work, filed)
    tab = bo.open_tab("/queues/{work}")
    expect tab.is_visible("20 days") and tab.count(css(".estimate")) == estimate_count
  })
}

test "someone whom the front has passed isn't told to go on waiting" with scenarios, test_tabs {
  play(() => {
    (work, di) = (listed("Work"), joined("di"))
    for person in ["ann", "bo", "cy"].map(name => joined(name)) {
      _ = file(person, work, "2026-02-20", "2027-02-20")
      _ = file(person, work, "2027-02-01", "2027-02-20")
    }

    _ = file(di, work, "2026-02-20", "2027-02-20")
    _ = file(di, work, "2027-01-06")
    tab = di.open_tab("/queues/{work}")
    expect tab.is_visible("365 days") and tab.is_visible("4 weeks ahead of the front")
    expect tab.count(css(".estimate")) == 0
  })
}
