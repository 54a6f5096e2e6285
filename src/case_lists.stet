// Other people's cases, as anyone who has signed in sees them.
import fields
import time { Date }
import server/backend { Now, User }
import ../share/standing { seems_skipped }
import ../share/timeline { Status, Timeline }
import ../share/weeks { Week, week_of }
import ./permits
import ./queues { queue_for }
import ./state { State }

// It has no id or time of day, either of which could be matched with when someone joined.
pub data NamelessCase {
  filed: Date,
  last_news: Date,  // The day it was decided, or else the day in UTC that it was last confirmed.
  status: Status,
  seems_skipped: Bool,
  is_mine: Bool,
}

pub NamelessCase is fields.Fields

pub type CaseList = next_in_line | skipped | latest_decisions | filed_in(Week)

const short_list_size = 10

export query list(
  user: User,
  db: State,
  now: Now,
  permit_id: Text,
  which: CaseList,
) -> List<NamelessCase> {
  front = queue_for(db, permits.find(db, permit_id), now).front
  cases = db.timelines_seen_by(user, permit_id)
    .map(((dates, is_mine)) => NamelessCase(dates, is_mine, front, now))

  // Ties are broken by what's shown, so the order says nothing of who added their case first.
  pick(which, cases.sorted_by(it => (it.filed, it.last_news, Int(it.status), it.is_mine)))
}

fn NamelessCase.new(dates: Timeline, is_mine: Bool, front: Week?, now: Moment) -> NamelessCase {
  NamelessCase {
    filed: dates.filed,
    last_news: dates.decided else time.date(dates.confirmed_at),
    status: dates.status(now),
    seems_skipped: seems_skipped(dates, front, now),
    is_mine,
  }
}

// The cases have to be in order of filing.
fn pick(which: CaseList, cases: [NamelessCase]) -> List<NamelessCase> {
  match which {
    :next_in_line => first_few(cases.filter(it => it.status is :waiting and not it.seems_skipped))
    :skipped => cases.filter(it => it.seems_skipped)
    :latest_decisions => {
      decided = cases.filter(it => it.status is :decided)
      first_few(decided.sorted_by(it => it.last_news).reversed())
    }
    :filed_in(week) => cases.filter(it => week_of(it.filed) == week)
  }
}

fn first_few(cases: [NamelessCase]) -> List<NamelessCase> {
  cases[..min(cases.size, short_list_size)]
}
