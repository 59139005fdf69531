// A period in a pond's address, as in /ponds/ID?months=1,2,12&from=2026-01-15&to=2026-07-10.
import time
import ../../src/periods { Period }

pub type BadPeriod = no_such_month | no_such_day | ends_before_it_begins

pub table problem_text(problem: BadPeriod) -> Str {
  :no_such_month         => "This address has a month that doesn't exist."
  :no_such_day           => "This address has a day that doesn't exist."
  :ends_before_it_begins => "The first day is after the last day."
}

pub type AskedPeriod = valid(Period) | invalid(BadPeriod)

// Each is the text in the address, and is empty if it's left out.
pub fn read_period(months: Str, from: Str, to: Str) -> AskedPeriod {
  if not months.is_empty() and months.split(',').list().any(word => read_month(word) is none) {
    return :invalid(:no_such_month)
  }

  (first_day, last_day) = (time.Date.parse(from), time.Date.parse(to))
  if (first_day is none and not from.is_empty()) or (last_day is none and not to.is_empty()) {
    return :invalid(:no_such_day)
  }

  if first_day is some(first) and last_day is some(last) and first > last {
    return :invalid(:ends_before_it_begins)
  }

  :valid(Period { months: real_months(months), first_day, last_day })
}

// Leaves out any month that doesn't exist.
pub fn real_months(months: Str) -> Set<time.Month> {
  Set.of(months.split(',').list().filter_map(read_month))
}

fn read_month(word: Str) -> time.Month? { time.Month.of(try word.parse_digits(10)) }

// This doesn't take a Period, since the days may be out of order while they're being chosen.
pub fn pond_address(
  pond_id: Str,
  months: Set<time.Month> = Set(),
  first_day: time.Date? = none,
  last_day: time.Date? = none,
) -> Href {
  path: Href = "/ponds/{pond_id}"
  var parts = List<Text>()
  if not months.is_empty() {
    parts.push("months={months.keys().sorted().map(month => "{month}").join(",")}")
  }

  if first_day is some(day) { parts.push("from={day}") }
  if last_day is some(day) { parts.push("to={day}") }
  if parts.is_empty() { return path }
  Href.on_this_site("{path}?{parts.join("&")}") else panic("it has a path and some numbers")
}
