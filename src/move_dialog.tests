// Scenes in which a case is moved from its card.
import random
import test_tabs { BrowserTab, css }
import server/scenarios { becomes_true, wait }
import ./helpers { case_filed, close, file, joined, list_study, listed, move, queue_of, signed_in }
import ./main { play }
import ./town { Town, figures }

with scenarios, test_tabs

// `card` has to match just one of the cards.
fn open_dialog(tab: BrowserTab, card: Str) {
  tab.click(css("{card} .corner button"))
  tab.click("Move to another permit")
}

fn pick(tab: BrowserTab, permit: Str) {
  tab.click("Permit to move it to")
  tab.click(css("[role=option]", text: permit))
}

fn move_on_card(tab: BrowserTab, card: Str, permit: Str) {
  open_dialog(tab, card)
  pick(tab, permit)
  tab.click("Move it")
}

test "a case is moved from its card and back again, and the page says where it went" {
  play(() => {
    (town, study) = (Town(), list_study())
    (at_first, tab) = (queue_of(town.work), town.cy.open_tab(town.queue_page()))
    move_on_card(tab, ".case.silent + .case", "Study, University")
    expect tab.is_visible("Your case is now under Study, University.")
    expect tab.count(css(".case")) == 3 and tab.count(css("dialog")) == 0
    expect tab.texts(css(".stats dd:first-of-type"))
      == ["Week of Nov 2, 2026", "112 days", "5", "0"]
    expect figures(town) == "2026-11-02, 0 skipped, 112 days of 7"

    tab.click("My cases")
    expect tab.texts(css(".case h2")) == ["Work", "Study", "Work", "Work"]
    tab.click("Study")
    expect tab.count(css(".week")) == 1 and tab.is_visible("No week yet")
    expect tab.is_visible("Week of Nov 23, 2026: 0 decided, 1 waiting, 0 silent")

    move_on_card(tab, ".case", "Work, Town hall")
    expect tab.is_visible("Your case is now under Work, Town hall.")
    expect queue_of(town.work) == at_first and queue_of(study).piles.is_empty()
  })
}

test "a waiting, silent or decided card can be moved, and stays what it was" {
  (kind, days, decided): (Str, Int, Str?) =
    each(("waiting", 0, none), ("silent", 30, none), ("decided", 0, some("2027-02-01")))
  play(() => {
    _ = (file(joined("ann"), listed("Work"), "2027-01-06", decided), list_study())
    wait(24h * days)
    tab = signed_in("ann").open_tab("/cases")
    move_on_card(tab, ".case", "Study, University")
    expect tab.texts(css(".case.{kind} h2")) == ["Study"] and tab.count(css("dialog")) == 0
  })
}

test "a moved card follows the new permit's front, wait and advice" {
  play(() => {
    (town, study) = (Town(), list_study())
    for (owner, filed) in [(0, "23"), (1, "24"), (2, "29"), (0, "30")] {
      move(town.applicants()[owner], "2026-11-{filed}", study)
    }

    (bo, ann) = (town.bo.open_tab("/cases"), town.ann.open_tab("/cases"))
    move_on_card(bo, ".case.waiting", "Study, University")
    expect bo.texts(css(".case.skipped strong")) == ["2 weeks ahead of the front"]
    expect bo.texts(css(".advice")) == ["What you can do: Call the registrar."]
    move_on_card(ann, ".case.waiting", "Study, University")
    expect ann.texts(css(".case.waiting strong")) == ["7 weeks behind the front"]
    expect ann.texts(css(".estimate b")) == ["May 6, 2027"]
  })
}

test "the other open permits are offered with their offices, and one has to be chosen" {
  play(() => {
    (ann, work) = (joined("ann"), listed("Work"))
    _ = file(ann, work, "2027-01-06")
    close(listed("Old"))
    tab = ann.open_tab("/cases")
    open_dialog(tab, ".case")
    expect tab.is_visible("No other permit is open to new cases.") and tab.is_disabled("Move it")
    tab.click("Cancel")

    (_, harbor) = (list_study(), listed("Work", office: "Harbor"))
    open_dialog(tab, ".case")
    tab.click("Permit to move it to")
    expect tab.texts(css("[role=option]")) == ["Work, Harbor", "Study, University"]
    tab.type("Permit to move it to", "harb")
    expect tab.texts(css("[role=option]")) == ["Work, Harbor"]
    tab.press("enter")
    expect tab.is_visible("Choose one of the open permits.")
    expect case_filed(ann, "2027-01-06").permit.id == work

    pick(tab, "Work, Harbor")
    tab.click("Move it")
    expect case_filed(ann, "2027-01-06").permit.id == harbor
  })
}

fn offered_for(tab: BrowserTab, search: Str) -> List<Text> {
  tab.type("Permit to move it to", search)
  tab.texts(css("[role=option]"))
}

test "the search finds a permit by its words, with any spaces and in any order" {
  play(() => {
    ann = joined("ann")
    _ = (file(ann, listed("Work"), "2027-01-06"), listed("Work", office: "Harbor"), list_study())
    tab = ann.open_tab("/cases")
    open_dialog(tab, ".case")
    for search in ["study ", " STUDY", "study university", "univ  stu", "Study, University"] {
      expect offered_for(tab, search) == ["Study, University"]
    }

    expect offered_for(tab, "harbor work") == ["Work, Harbor"]
    for search in ["study harbor", "town"] { expect offered_for(tab, search).is_empty() }
    expect offered_for(tab, " ") == ["Work, Harbor", "Study, University"]
  })
}

// Which entries have each word was worked out by hand.
const entries: [Str] = [
  "Çalışma izni, Göç İdaresi",
  "Work visa, Harbor",
  "Study visa, University",
  "άδεια, Δήμος",
]

table Word   | text: Str | is_in: [Bool; 4] {
  whole      | "visa"    | [false, true, true, false]
  capitals   | "HARBOR"  | [false, true, false, false]
  middle     | "nivers"  | [false, false, true, false]
  with_comma | "visa,"   | [false, true, true, false]
  letter     | "i"       | [true, true, true, false]
  turkish    | "ÇALIŞMA" | [true, false, false, false]
  unaccented | "goc"     | [true, false, false, false]
  greek      | "ΑΔΕΙΑ"   | [false, false, false, true]
  run_on     | "kvisa"   | [false, false, false, false]
}

const gaps: [Str] = [" ", "  ", "\u{a0}", "\u{3000}"]

test "the search offers just the entries that have every word, in the list's order" {
  var draws = random.new(1)
  set_time_limit(2m)
  play(() => {
    ann = joined("ann")
    _ = file(ann, listed("Work"), "2027-01-06")
    for entry in entries {
      (name, office) = entry.cut_text(", ")
      _ = listed(name, office: office else "")
    }

    tab = ann.open_tab("/cases")
    open_dialog(tab, ".case")
    expect offered_for(tab, "i\u{3000}").size == 3
    for first in Word.all {
      for second in Word.all {
        (gap, edge) = (gaps[draws.below(gaps.size)], if draws.below(2) == 0 { "" } else { " " })
        var expected = List<Text>()
        for i, entry in entries {
          if first.is_in[i] and second.is_in[i] { expected.push(entry) }
        }

        expect offered_for(tab, "{edge}{first.text}{gap}{second.text}{edge}") == expected
      }
    }
  })
}

test "a refused move gives its reason in the dialog" {
  play(() => {
    (ann, work) = (joined("ann"), listed("Work"))
    _ = (file(ann, work, "2027-01-06"), file(ann, list_study(), "2027-01-07"))
    tab = ann.open_tab("/queues/{work}")
    move_on_card(tab, ".case", "Study, University")
    expect tab.has_text(css("dialog"), "You already have a case for that permit")
    expect not tab.screen().contains("is now under") and tab.count(css(".case")) == 1
  })
}

test "a permit that's closed after it was picked doesn't get the case, and nor does another" {
  play(() => {
    (ann, work, study, _) = (joined("ann"), listed("Work"), list_study(), listed("Visit"))
    _ = file(ann, work, "2027-01-06")
    tab = ann.open_tab("/cases")
    open_dialog(tab, ".case")
    pick(tab, "Study, University")
    close(study)
    wait(5s)
    tab.click("Move it")
    expect tab.is_visible("That permit has been closed to new cases.")
    expect case_filed(ann, "2027-01-06").permit.id == work
  })
}

test "the page says where a case went, whatever the network does" {
  play(() => {
    (ann, work, study) = (joined("ann"), listed("Work"), list_study())
    _ = file(ann, work, "2027-01-06")
    tab = ann.open_tab("/queues/{work}")
    open_dialog(tab, ".case")
    pick(tab, "Study, University")
    tab.set_network(each(:lost_request(1), :lost_reply(1), :late_request(2s), :repeat(5s)))
    tab.click("Move it")
    expect becomes_true(45s, () => tab.is_visible("Your case is now under Study, University."))
    expect case_filed(ann, "2027-01-06").permit.id == study

    // A copy of the request that's still on its way doesn't undo a later move.
    move(ann, "2027-01-06", work)
    wait(10s)
    expect case_filed(ann, "2027-01-06").permit.id == work
  })
}

test "the card that a case was moved from can move it again, and then delete it" {
  play(() => {
    ann = joined("ann")
    _ = (file(ann, listed("Work"), "2027-01-06"), list_study(), listed("Visit"))
    tab = ann.open_tab("/cases")
    move_on_card(tab, ".case", "Study, University")
    move_on_card(tab, ".case", "Visit, Town hall")
    expect tab.texts(css(".case h2")) == ["Visit"]
    tab.click("More")
    tab.click("Delete")
    tab.click("Delete it")
    expect tab.count(css(".case")) == 0
  })
}
