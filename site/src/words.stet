// Phrases that several screens use.
import locale
import ../../share/tracks { TrackDays }
import ../../share/weeks { Week, monday_of }
import ../../src/permits { PermitDetails }

pub fn permit_name(permit: PermitDetails) -> Text { "{permit.name}, {permit.office}" }

pub fn week_name(week: Week) -> Text { "Week of {locale.date(monday_of(week))}" }

pub fn weeks_text(count: Int) -> Text { count.with_noun("week", "weeks") }
pub fn days_text(count: Int) -> Text { count.with_noun("day", "days") }

// A phrase for each of the days that a case has.
pub fn track_phrases(days: TrackDays) -> List<Text> {
  [
    ("Fast-tracked", days.fast_tracked),
    ("Papers asked for", days.asked),
    ("Papers sent", days.sent),
  ].filter_map(((what, day)) => some("{what} {locale.date(try day)}"))
}
