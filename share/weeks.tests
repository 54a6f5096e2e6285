pub fn day(text: Str) -> Date { Date.parse(text) else panic("that isn't a date") }

test "a week ends on Sunday, and runs on over the new year" {
  expect week_of(day("2026-12-28")) == week_of(day("2027-01-03"))
  expect week_of(day("2027-01-04")) == week_of(day("2027-01-03")) + 1
}

test "a week begins on the calendar's Monday" (number: i16) {
  date = Date.from_day_number(number)
  expect monday_of(week_of(date)) == date.monday()
}
