// Scenes in which people act at once, time passes, or the network or the server fails.
import calls { Seen }
import tasks
import test_tabs { css, open_tab }
import server/scenarios { becomes_true, kill, start, wait }
import ../share/piles { Pile }
import ../share/weeks { day, week_of }
import ./cases
import ./helpers { cases_of, dates, file, first_permit, joined, listed, queue_of, signed_in }
import ./main { play }
import ./permits
import ./queues
import ./town { Town }

with scenarios

test "one person's three requests at once add one case, but three people's all count" {
  play(() => {
    (work, people) = (listed("Work"), ["ann", "bo", "cy"].map(name => joined(name)))
    adding = Server.cases.add(work, dates("2027-01-06", "2027-02-26"))
    senders = [0, 0, 0, 1, 2]
    replies = simulate(
      only: [],
      () => tasks.map_index(senders.size, i => people[senders[i]].post_call(adding)),
    )
    expect replies.count(reply => reply.contains("You already have a case")) == 2
    expect queue_of(work).piles == [Pile { week: week_of(day("2027-01-06")), decided: 3 }]
  })
}

test "if a permit is removed just as a case is added, exactly one of them happens" {
  play(() => {
    (work, ann, admin) = (listed("Work"), joined("ann"), signed_in("admin"))
    adding = Server.cases.add(work, dates("2027-01-06"))
    removing = Server.permits.remove(Seen.of(first_permit()))
    replies = simulate(only: [], () => tasks.map_index(2, i => if i == 0 {
      ann.post_call(adding)
    } else {
      admin.post_call(removing)
    }))

    expect replies.count(reply => reply.status() == 200) == 1
    expect replies[0].contains("no longer listed") or replies[1].contains("Close it instead")
    expect cases_of(ann).size == admin.send(Server.permits.list()).size
  })
}

test "of two moves and a new case for one place in a pile, all at once, just one gets it" {
  play(() => {
    (ann, study) = (joined("ann"), listed("Study"))
    ids = ["Work", "Visit"].map(name => file(ann, listed(name), "2027-01-06"))
    replies = simulate(only: [], () => tasks.map_index(3, i => match ids.get(i) {
      some(id) => ann.post_call(Server.cases.move(id, study))
      none => ann.post_call(Server.cases.add(study, dates("2027-01-07")))
    }))

    expect replies.count(reply => reply.contains("You already have a case")) == 2
    expect cases_of(ann).count(case => case.permit_id == study) == 1
  })
}

test "if a permit is removed just as a case is moved to it, exactly one of them happens" {
  play(() => {
    (study, ann, admin) = (listed("Study"), joined("ann"), signed_in("admin"))
    removing = Server.permits.remove(Seen.of(first_permit()))
    moving = Server.cases.move(file(ann, listed("Work"), "2027-01-06"), study)
    replies = simulate(only: [], () => tasks.map_index(2, i => if i == 0 {
      ann.post_call(moving)
    } else {
      admin.post_call(removing)
    }))

    expect replies.count(reply => reply.status() == 200) == 1
    expect replies[0].contains("no longer listed") or replies[1].contains("Close it instead")
    expect (cases_of(ann)[0].permit_id == study) == (replies[0].status() == 200)
  })
}

test "a case is added once, whatever the network does" with test_tabs {
  play(() => {
    ann = joined("ann")
    tab = ann.open_tab("/queues/{listed("Work")}/add")
    tab.type("Day you filed", "2027-01-06")
    tab.set_network(each(:lost_request(1), :lost_reply(1), :repeat(5s)))
    tab.click("See where I stand")
    wait(45s)
    expect cases_of(ann).size == 1 and tab.is_visible("No front yet")
  })
}

test "a form that's still open when its permit goes says what happened" with test_tabs {
  play(() => {
    ann = joined("ann")
    tab = ann.open_tab("/queues/{listed("Work")}/add")
    tab.type("Day you filed", "2027-01-06")
    tab.set_network(:late_request(2s))
    tab.click("See where I stand")
    signed_in("admin").send(Server.permits.remove(Seen.of(first_permit())))
    wait(5s)
    expect tab.is_visible("That permit is no longer listed.") and cases_of(ann).is_empty()
  })
}

test "a queue is the same after the server is killed" {
  play(() => {
    town = Town()
    (queue, own) = (town.bo.send(Server.queues.one(town.work)), cases_of(town.bo))
    kill()
    start([])
    expect town.bo.send(Server.queues.one(town.work)) == queue and cases_of(town.bo) == own
  })
}

test "an open page loses its front when a case goes silent, though nobody did anything"
    with test_tabs {
  play(() => {
    work = listed("Work")
    for name in ["ann", "bo"] { _ = file(joined(name), work, "2027-01-06", "2027-02-20") }
    _ = file(joined("cy"), work, "2027-01-07")
    wait(24h * 30 - 20s)
    tab = open_tab("/queues/{work}")
    expect tab.is_visible("Week of Jan 4, 2027")
    expect becomes_true(30s, () => tab.is_visible("No week yet"))
    expect tab.count(css(".chart .silent")) == 1
  })
}

test "no screen breaks under random use" with test_tabs {
  set_time_limit(2m)
  play(() => {
    town = Town()
    town.di.open_tab(each(town.queue_page(), "/cases")).run_random_steps(40)
  })
}
