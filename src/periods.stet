// The part of a pond's history that a chart is about.
import time

// With no months, every month counts, so `Period {}` is all time.
pub data Period {
  months: Set<time.Month> = Set(),
  first_day: time.Date? = none,
  last_day: time.Date? = none,
} where first_day is not some(first) or last_day is not some(last) or first <= last

pub fn Period.has(self, day: time.Date) -> Bool {
  claim result == is_in(day, self)

  if @first_day is some(first) and day < first { return false }
  if @last_day is some(last) and day > last { return false }
  @months.is_empty() or @months.has(day.month)
}

// That month alone, within the same days.
pub fn Period.for_month(self, month: time.Month) -> Period {
  // The other claims call this too, so only this one would notice a mistake in it.
  claim every day: time.Date {
    is_in(day, result) == (day.month == month and is_within_days(day, self))
  }

  Period { months: Set.of([month]), first_day: @first_day, last_day: @last_day }
}

// ## What the claims mean

pub spec fn is_in(day: time.Date, period: Period) -> Bool {
  (period.months.size == 0 or period.months.has(day.month)) and is_within_days(day, period)
}

pub spec fn is_within_days(day: time.Date, period: Period) -> Bool {
  (if period.first_day is some(first) { first <= day })
    and if period.last_day is some(last) { day <= last }
}
