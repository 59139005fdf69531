// The date on the angler's device, since the server doesn't know their time zone.
import locale
import time

pub fn today() -> time.Date {
  now = Clock.now()
  locale.local_date(now) else time.date(now)
}
