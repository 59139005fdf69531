// Chooses the period that a pond's screen shows, by changing its address.
import locale
import router
import time
import ./period_address { pond_address, real_months }
import ./period_names { all_months }

// `children` is what's shown for the period.
pub view PeriodPicker(pond_id: Text, is_all_time: Bool, children: view()) {
  // The screen's parameters wait for the server, so a quick second choice would undo the first.
  live months = real_months(router.query("months") else "")
  live first_day = time.Date.parse(router.query("from") else "")
  live last_day = time.Date.parse(router.query("to") else "")

  // The fields start over at each, since a day that doesn't exist never reached the address.
  var clearings = 0

  fn clear() {
    @clearings += 1
    router.step(pond_address(pond_id))
  }

  fn toggle(month: time.Month) {
    var chosen = copy @months
    if not chosen.swap_remove(month) { chosen.add(month) }
    router.step(pond_address(pond_id, chosen, @first_day, @last_day))
  }

  <div class="period-picker" role="group" aria-label="Period">
    <div class="months" role="group" aria-label="Months">
      for month in all_months {
        <button
          type="button"
          aria-label={locale.month_name(month)}
          aria-pressed={@months.has(month)}
          on.click={toggle(month)}
        >
          {locale.month_name(month, short: true)}
        </button>
      }
    </div>
    <div class="days">
      <DayField
        label="First day"
        key={@clearings}
        day={@first_day}
        on.choose={router.step(pond_address(pond_id, @months, value, @last_day), "first day")}
      />
      <DayField
        label="Last day"
        key={@clearings}
        day={@last_day}
        on.choose={router.step(pond_address(pond_id, @months, @first_day, value), "last day")}
      />
      <button type="button" aria-pressed={is_all_time} on.click={clear()}>"All time"</button>
    </div>
  </div>

  // A browser fires no event when 30 February is typed, so the style sheet shows one of these.
  <p class="alert danger unreadable">"That day is incomplete, or doesn't exist."</p>
  <div class="stack chosen">children()</div>
}

view DayField(label: Str, day: time.Date?, on.choose: time.Date?) {
  <label>
    {label} <input type="date" max="9999-12-31" value={day} on.change={on.choose(value)}/>
  </label>
}
