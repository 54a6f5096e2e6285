import random
import test_tabs { css, open_tab }
import unicode
import server/scenarios { anonymous }
import ./helpers {
  file, first_permit, invited, joined, list_by_form, listed, no_controls, signed_in,
}
import ./main { play }
import ./queues
import ./state { sample_state }

with scenarios

test "a new server has no permits" with test_tabs {
  play(() => {
    expect open_tab("/")
      .is_visible("No permits are listed yet. A moderator adds them under Permits.")
  })
}

test "a moderator lists, closes and removes permits" with test_tabs {
  play(() => {
    tab = invited("mo", :moderator).open_tab("/")
    tab.click("Permits")
    list_by_form(tab, "Town hall", "Work")
    list_by_form(tab, "Town hall", "Study")
    expect tab.texts(css("tbody tr > :first-child")) == ["Study", "Work"]

    tab.click("Edit Work")
    tab.click("Open to new cases")
    tab.click("Save")
    expect tab.texts(css("tbody .status")) == ["Open", "Closed"]

    tab.click("Remove Study")
    tab.click("Remove it")
    expect tab.texts(css("tbody tr > :first-child")) == ["Work"]
  })
}

test "an office can't list a permit twice, but two offices can share a name" with test_tabs {
  play(() => {
    _ = (listed("Work"), listed("Work", office: "Harbor office"))
    tab = signed_in("admin").open_tab("/permits")
    list_by_form(tab, "town hall ", "WORK")
    expect tab.is_visible("That office already has a permit of this name.")
  })
}

test "a moderator whose screen is out of date can't undo another's edit" {
  play(() => {
    (id, admin, seen) = (listed("Work"), signed_in("admin"), first_permit())
    renamed = PermitDetails { ..seen.details, name: "Skilled work" }
    closed = PermitDetails { ..seen.details, is_open: false }
    _ = admin.send(Server.permits.update(id, Edit.of(seen.details, renamed)))
    expect admin.send(Server.permits.update(id, Edit.of(seen.details, closed))) fails e
      and e.code == "changed_elsewhere"
    expect admin.send(Server.permits.remove(Seen.of(seen))) fails e
      and e.code == "changed_elsewhere"
    expect first_permit().details == renamed
  })
}

test "an applicant or a visitor can't change the list" with test_tabs {
  play(() => {
    (id, ann, seen) = (listed("Work"), joined("ann"), first_permit())
    other = PermitDetails { ..seen.details, name: "Study" }
    expect not ann.open_tab("/").is_visible("Permits")
    expect ann.send(Server.permits.add(other)) fails e and e.kind is :forbidden
    expect ann.send(Server.permits.update(id, Edit.of(seen.details, other))) fails e
      and e.kind is :forbidden
    expect ann.send(Server.permits.remove(Seen.of(seen))) fails e and e.kind is :forbidden
    expect anonymous().send(Server.permits.add(other)) fails e and e.kind is :signed_out
  })
}

test "an office that's already listed is suggested, and a blank one is refused" with test_tabs {
  play(() => {
    _ = (listed("Work"), listed("Study"), listed("Mooring", office: "Harbor office"))
    tab = signed_in("admin").open_tab("/permits")
    list_by_form(tab, " ", "Zoning")
    expect tab.is_visible("Name the office, in up to 80 characters.")
    for typed in ["hall ", "hall town", "town"] {
      tab.type("Office that handles it", typed)
      expect tab.texts(css("[role=option]")) == ["Town hall"]
    }

    tab.click(css("[role=option]"))
    tab.click("List it")
    expect tab.texts(css("tbody tr:last-child > *"))[..2] == ["Zoning", "Town hall"]
  })
}

test "the limits on a permit's office, name and advice count characters, and the form gives each"
    with test_tabs {
  limits = [
    ("Office that handles it", 80, "Name the office, in up to 80 characters."),
    ("Kind of permit", 80, "Name the permit, in up to 80 characters."),
    ("Advice for anyone who is skipped", 600, "Keep the advice to 600 characters."),
  ]
  play(() => {
    tab = signed_in("admin").open_tab("/permits")
    tab.click("List a permit")
    for (field, most, _) in limits { tab.type(field, "é".repeat(most + 1)) }
    tab.click("List it")
    expect tab.texts(css(".field-error")) == limits.map(it => Text(it.2))
    expect anonymous().send(Server.permits.list()).is_empty()

    for (field, most, _) in limits { tab.type(field, "é".repeat(most)) }
    tab.click("List it")
    expect first_permit().details
      == PermitDetails { office: "é".repeat(80), name: "é".repeat(80), advice: "é".repeat(600) }
  })
}

test "a permit that has cases isn't offered for removal, nor a closed one for new cases"
    with test_tabs {
  play(() => {
    (ann, work, _) = (joined("ann"), listed("Work"), listed("Study"))
    for filed in ["2027-01-06", "2027-01-13"] { _ = file(ann, work, filed) }
    office = signed_in("admin").open_tab("/permits")
    expect office.texts(css("tbody tr > :nth-child(4)")) == ["0", "2"]
    expect office.is_visible("Remove Study") and not office.is_visible("Remove Work")
    office.click("Edit Work")
    office.click("Open to new cases")
    office.click("Save")

    tab = ann.open_tab("/queues/{work}")
    expect tab.is_visible("Closed to new cases") and not tab.is_visible("Add another case")
    tab.click("My cases")
    tab.click("Add a case")
    expect tab.texts(css("[role=menuitem]")) == ["Study, Town hall"]
  })
}

test "a doubled space doesn't make a second permit of the same name" {
  play(() => {
    _ = listed("Work")
    expect listed("Work", office: "Town  hall") fails e and e.message.contains("already has")
  })
}

test "Turkish or Greek capitals don't make a second permit or office, but an accent in French does"
    with test_tabs {
  play(() => {
    for name in ["İkamet izni", "Çalışma", "άδεια"] { _ = listed(name, office: "Göç İdaresi") }
    for name in ["İKAMET İZNİ", "ÇALIŞMA", "ΑΔΕΙΑ"] {
      expect listed(name, office: "Göç İdaresi") fails e and e.message.contains("already has")
    }

    expect listed("İkamet izni", office: "GÖÇ İDARESİ") fails e
      and e.message.contains("already has")
    _ = listed("Vize", office: "GÖÇ İDARESİ")
    tab = open_tab("/")
    expect tab.texts(css("section:has(.queues) > h2")) == ["Göç İdaresi"]
    expect tab.count(css(".queues > *")) == 4
    _ = (listed("Résidence"), listed("Residence"))
  })
}

test "a name or an office with a control character is refused, whether it's new or changed" {
  text = each("Wo\u{0}rk", "Wo\nrk", "Wo\trk", "Work\u{0}")
  play(() => {
    (id, admin, was) = (listed("Work"), signed_in("admin"), first_permit().details)
    for details in [PermitDetails { ..was, name: text }, PermitDetails { ..was, office: text }] {
      expect admin.send(Server.permits.add(details)) fails e and e.message == no_controls
      expect admin.send(Server.permits.update(id, Edit.of(was, details))) fails e
        and e.message == no_controls
    }

    expect admin.send(Server.permits.list()).map(it => it.details) == [was]
  })
}

test "the form gives the reason if a name is pasted with a tab in it" with test_tabs {
  play(() => {
    tab = signed_in("admin").open_tab("/permits")
    tab.click("List a permit")
    tab.type("Office that handles it", "Town hall")
    tab.paste("Kind of permit", "Work\tvisa")
    tab.click("List it")
    expect tab.has_text(css("dialog"), no_controls)
  })
}

// These come along when a name is pasted from an office's own site or letter.
const spaces: [Str] = [" ", "  ", "\u{a0}", "\u{202f}", " \u{200b} "]
const invisibles: [Str] = ["", "\u{ad}", "\u{200b}", "\u{200e}", "\u{feff}"]

// Writes the name in another way that reads the same.
fn respelled(name: Str, edit draws: random.Rng) -> Text {
  var written = ""
  for letter in " {name} ".chars {
    written.add(invisibles[draws.below(invisibles.size)])
    if letter == ' ' {
      written.add(spaces[draws.below(spaces.size)])
    } else {
      written.add(if draws.below(2) == 0 { unicode.upper("{letter}") } else { "{letter}" })
    }
  }

  written
}

test "names that read alike are one office or one permit, and others aren't" (seed: u8) {
  var draws = random.new(seed)
  (office, name) = (respelled("Town hall", edit draws), respelled("Café work", edit draws))
  play(() => {
    _ = (listed("Café work"), listed("Caféwork", office: office), listed(name, office: "Townhall"))
    expect listed(name, office: office) fails e and e.message.contains("already has")

    admin = signed_in("admin")
    other = admin.send(Server.permits.one(listed("Study")))
    renaming = Edit.of(other.details, PermitDetails { office, name })
    expect admin.send(Server.permits.update(other.id, renaming)) fails e
      and e.message.contains("already has")
    expect admin.send(Server.queues.overview()).map(it => it.queues.size).sorted() == [1, 3]
  })
}

test "of two saved permits that read alike, one can be closed, but not given the other's spelling" {
  var db = sample_state()
  db.permits.insert("twin", Permit {
    office: "Town  hall",
    name: "Work",
    advice: "",
    is_open: true,
  })

  save(edit db, "twin", PermitDetails { office: "Town  hall", name: "Work", is_open: false })
  expect not find(db, "twin").details.is_open
  expect save(edit db, "twin", find(db, "work").details) fails e
    and e.message.contains("already has")
}

test "a stray click doesn't throw away the advice that a moderator is writing" with test_tabs {
  play(() => {
    tab = signed_in("admin").open_tab("/permits")
    tab.click("List a permit")
    tab.type("Advice for anyone who is skipped", "Write to room 4.")
    tab.point_at(css("dialog"), -40.0, -40.0)
    tab.pointer_down()
    tab.pointer_up()
    expect tab.value("Advice for anyone who is skipped") == "Write to room 4."
  })
}
