// test/before_tracks is what the last build that had no tracks wrote to a scene's disk. It has the
// queue from town.tests, with the week of November 9 disputed.
import server/scenarios { checkpoint, start, wait }
import ../share/piles { Pile }
import ../share/tracks { TrackDays }
import ../share/weeks { day, week_of }
import ./helpers { case_filed, cases_of, first_permit, mail_count, queue_of, signed_in }
import ./main { OldData, play_on_old_data }
import ./town { Town, figures }

with scenarios

const files = embed "../test/before_tracks/"

// The scenes begin on March 31, an hour after that build stopped.
const before_tracks = OldData { files, opened_after: 24h * 30 + 1h }

test "data from before there were tracks opens, every case is ordinary, and every figure is as it was" {
  play_on_old_data(before_tracks, () => {
    (ann, bo, cy, di) = (signed_in("ann"), signed_in("bo"), signed_in("cy"), signed_in("di"))
    everyones = [ann, bo, cy, di].flat_map(it => cases_of(it))
    expect everyones.count(it => it.details.track_days == TrackDays {}) == 16

    town = Town { work: first_permit().id, ann, bo, cy, di }
    expect figures(town) == "2026-11-23, 2 skipped, 112 days of 6"
    expect case_filed(town.ann, "2027-01-12").likely_day == day("2027-05-04")

    (queue, nov_2) = (queue_of(town.work), week_of(day("2026-11-02")))
    expect queue.disputed == [nov_2 + 1]
    expect queue.piles == [
      Pile { week: nov_2, decided: 3, waiting: 1 },
      Pile { week: nov_2 + 1, decided: 1, waiting: 1, silent: 1 },
      Pile { week: nov_2 + 3, decided: 2, waiting: 1, silent: 1 },
      Pile { week: nov_2 + 4, decided: 2, waiting: 2 },
      Pile { week: nov_2 + 10, waiting: 1 },
    ]
  })
}

test "that data's reminders are sent, whether they fall due before the new build starts or after" {
  days_down = each(0, 24)
  play_on_old_data(before_tracks, autostart: false, () => {
    since = checkpoint()
    wait(24h * days_down)
    start([])
    wait(24h * (25 - days_down))
    expect ["ann", "bo", "cy", "di"].map(name => mail_count(since, name)) == [1, 1, 2, 2]
  })
}
