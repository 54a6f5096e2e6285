// The lists of nameless cases under a queue's chart.
import fields
import locale
import time
import extra/data_table
import widgets/tabs
import ../../share/tracks { Track }
import ../../share/weeks { Week }
import ../../src/case_lists { CaseList, NamelessCase }
import ./clock
import ./pager { Pager }
import ./words { track_phrases, week_name }

data Row { position: Int, case: NamelessCase, track: Track, days: Int }

Row is fields.Fields

pub view CaseTabs(permit_id: Str, week: Week, shown: CaseList, on.select: CaseList) {
  live lists: List<CaseList> = [:next_in_line, :skipped, :latest_decisions, :filed_in(week)]

  <tabs.Tabs
    id="lists"
    aria-label="Cases"
    items={@lists}
    selected={shown}
    on.select={on.select(value)}
  >
    view label(list) { {title(list)} }
  </tabs.Tabs>
  <tabs.Panel id="lists"><CaseTable key={shown} permit_id={permit_id} list={shown}/></tabs.Panel>
}

fn title(list: CaseList) -> Text {
  match list {
    :next_in_line => "Next in line"
    :skipped => "Seem skipped"
    :latest_decisions => "Latest decisions"
    :filed_in(week) => week_name(week)
  }
}

table when_empty(list: CaseList) -> Str {
  :next_in_line     => "Nobody in the ordinary line is waiting at the front or behind it."
  :skipped          => "Nobody seems to have been skipped."
  :latest_decisions => "Nobody has heard back yet."
  :filed_in(_)      => "Nobody here filed in that week."
}

table track_name(track: Track) -> Str {
  :ordinary => "Ordinary"
  :papers   => "Papers track"
  :fast     => "Fast track"
}

view CaseTable(permit_id: Str, list: CaseList) {
  live cases = Server.case_lists.list(permit_id, list)
  live columns = [
    data_table.column("case.filed", "Filed"),
    data_table.column("case.status", "Status", cell_class: "card-top"),
    data_table.column("track", "Track"),
    data_table.column("case.last_news", "Latest news"),
    data_table.column("days", "Days waited"),
  ]
  live table = data_table.table(
    @cases.map(found => rows_for(found, clock.today)),
    row => "{row.position}",
    @columns,
  )

  <data_table.Table table={@table} label={title(list)} empty={when_empty(list)}>
    view cell(row, field) {
      case = row.case
      match field {
        "case.filed" => {
          <span class="narrow-only">"Filed "</span>
          <span>{locale.date(case.filed)}</span>
          if case.is_mine { " " <span class="badge primary">"You"</span> }
        }
        "case.status" => <StatusBadge case={case}/>
        "track" => <div class="track">
          <span>{track_name(row.track)}</span>
          for phrase in track_phrases(case.track_days) { <small class="muted">{phrase}</small> }
        </div>
        "case.last_news" => "{if case.status is :decided { "Heard back" } else { "Confirmed" }} {locale.date(case.last_news)}"
        else => "{row.days}"
      }
    }
  </data_table.Table>
  <Pager table={@table}/>
}

fn rows_for(cases: [NamelessCase], today: time.Date) -> List<Row> {
  List.filled_by(cases.size, position => {
    case = cases[position]
    end = if case.status is :decided { case.last_news } else { today }
    Row {
      position,
      case,
      track: case.track_days.track(),
      days: max(0, time.days_between(case.filed, end)),
    }
  })
}

view StatusBadge(case: NamelessCase) {
  match case.status {
    :decided => <span class="status primary">"Decided"</span>
    :waiting if case.seems_skipped => <span class="status danger">"Seems skipped"</span>
    :waiting => <span class="status warning">"Waiting"</span>
    :silent => <span class="status">"Silent"</span>
  }
}
