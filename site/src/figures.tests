type Fish = Int where 0 <= it <= 1_000_000
type Hundredths = Int where 1 <= it <= 1_000_000_000

test "a rate is never shown more than 5% from what it is" (fish: Fish, hundredths: Hundredths) {
  per_hour = rate(Tally { fish, hours: Hours.units(hundredths) })
  shown = per_hour.to_fixed(decimals_for(per_hour)).to_float() else panic("a rate is a number")
  implied_fish = shown * F64(hundredths) / 100.0
  expect (implied_fish - F64(fish)).abs() <= 0.05 * F64(fish)
}

expect decimals_for(1.0 / 175.0) == 4
