// Scenes for the tables that leave out their footers while they're short.
import calls { Seen }
import test_tabs { BrowserTab, css, role }
import server/scenarios { wait }
import ./cases
import ./helpers { cases_of, file, first_permit, joined, listed, signed_in }
import ./main { play }
import ./permits

with scenarios, test_tabs

const first_row_count = 27

fn can_press(tab: BrowserTab, button: Str) -> Bool {
  tab.is_visible(button) and not tab.is_disabled(button)
}

fn count_reachable_rows(tab: BrowserTab) -> Int {
  while can_press(tab, "Previous page") { tab.click("Previous page") }

  var count = tab.count(css("tbody tr"))
  while can_press(tab, "Next page") {
    tab.click("Next page")
    count += tab.count(css("tbody tr"))
  }

  count
}

fn check_while_shrinking(tab: BrowserTab, page_size: Str, remove_row: fn()) {
  tab.type("Rows per page", page_size)
  for left in reverse 19..first_row_count {
    remove_row()
    wait(3s)
    expect count_reachable_rows(tab) == left
  }
}

test "every permit can be paged to, as others are removed" {
  page_size = each("10", "25", "50")
  play(() => {
    for number in 0..first_row_count { _ = listed("Form {number}") }
    admin = signed_in("admin")
    check_while_shrinking(admin.open_tab("/permits"), page_size, () => {
      admin.send(Server.permits.remove(Seen.of(first_permit())))
    })
  })
}

test "the buttons for paging stay while there's another page of permits" {
  play(() => {
    for number in 10..36 { _ = listed("Form {number}") }
    tab = signed_in("admin").open_tab("/permits")
    tab.type("Rows per page", "10")
    tab.click("Remove Form 10")
    tab.click("Remove it")
    expect tab.count(css("tbody tr")) == 10 and tab.is_visible("Next page")
  })
}

test "everyone who seems skipped can be paged to, as others leave" {
  page_size = each("10", "25", "50")
  play(() => {
    (work, people) = (listed("Work"), ["ann", "bo", "cy"].map(name => joined(name)))
    for person in people {
      _ = file(person, work, "2027-01-06", "2027-02-20")
      for month in 1..=first_row_count / 3 { _ = file(person, work, "2026-{month.zero_pad(2)}-01") }
    }

    tab = people[1].open_tab("/queues/{work}")
    tab.click(role(:tab, "Seem skipped"))
    check_while_shrinking(tab, page_size, () => {
      people[0].send(Server.cases.delete(Seen.of(cases_of(people[0])[0])))
    })
  })
}
