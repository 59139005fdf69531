// Puts a period into words.
import locale
import time
import ../../src/periods { Period }

pub const all_months: List<time.Month> = [1, 2, 3, 4, 5, 6, 7, 8, 9, 10, 11, 12]

pub fn is_all_time(period: Period) -> Bool { period == Period {} }

// As in "November to March, from Jul 1, 2026 on".
pub fn period_name(period: Period) -> Text {
  days = days_text(period)
  if period.months.is_empty() {
    return days.map(text => text[..1].upper_ascii() + text[1..]) else "All time"
  }

  if days is some(text) {
    "{months_text(period.months)}, {text}"
  } else {
    months_text(period.months)
  }
}

// Returns none if the period has no first or last day.
pub fn days_text(period: Period) -> Text? {
  match (period.first_day, period.last_day) {
    (some(first), some(last)) if first == last => "on {locale.date(first)}"
    (some(first), some(last)) => "from {locale.date(first)} to {locale.date(last)}"
    (some(first), none) => "from {locale.date(first)} on"
    (none, some(last)) => "up to {locale.date(last)}"
    (none, none) => none
  }
}

// Three or more months in a row are named by their ends, even across the new year.
fn months_text(months: Set<time.Month>) -> Text {
  if months.size == 12 { return span_text(1, 12) }
  var parts = List<Text>()
  for first in all_months {
    if not months.has(first) or months.has(month_after(first, -1)) { continue }
    var length = 1
    while months.has(month_after(first, length)) { length += 1 }
    if length >= 3 {
      parts.push(span_text(first, month_after(first, length - 1)))
    } else {
      for step in 0..length { parts.push(locale.month_name(month_after(first, step))) }
    }
  }

  locale.list(parts)
}

fn span_text(first: time.Month, last: time.Month) -> Text {
  "{locale.month_name(first)} to {locale.month_name(last)}"
}

pub fn month_after(month: time.Month, steps: Int) -> time.Month {
  (month - 1 + steps).floor_mod(12) + 1
}
