import messages

with Intl = messages.English {}

fn named(months: [time.Month]) -> Text { period_name(Period { months: Set.of(months) }) }

test "months in a row are named by their ends, and no month is left out or added" {
  expect named([]) == "All time" and named([7]) == "July"
  expect named([1, 12]) == "December and January" and named([1, 2, 12]) == "December to February"
  expect named([1, 3, 5]) == "January, March, and May"
  expect named([4, 5, 6, 8, 9]) == "April to June, August, and September"
  expect named(all_months.filter(month => month != 6)) == "July to May"
  expect named(all_months) == "January to December"
}
