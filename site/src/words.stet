// Phrases that several screens use.
import locale
import ../../share/weeks { Week, monday_of }

pub fn week_name(week: Week) -> Text { "Week of {locale.date(monday_of(week))}" }

pub fn weeks_text(count: Int) -> Text { count.with_noun("week", "weeks") }
pub fn days_text(count: Int) -> Text { count.with_noun("day", "days") }
