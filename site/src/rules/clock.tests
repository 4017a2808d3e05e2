expect exactly(0) == "0 seconds"
expect exactly(1000) == "1 second"
expect exactly(1050) == "1.05 seconds"
expect exactly(86_400_000) == "1 day"
expect exactly(630_720_000_100) == "20 years, 0.1 seconds"

expect exactly(year + 364 * day + 23 * hour + 59 * minute + 59_999)
  == "1 year, 364 days, 23 hours, 59 minutes, 59.999 seconds"

expect roughly(3 * day + 11 * hour) == "3 days" and roughly(14 * day - 3500) == "14 days"
expect roughly(year - hour) == "1 year" and roughly(1200) == "1.2 seconds"
expect gap_name(100) == "a blink" and gap_name(200) == "0.2 seconds"
expect gap_name(150) == "0.15 seconds" and gap_name(59_999) == "59.999 seconds"
expect gap_name(minute) == "1 minute" and gap_name(minute + 1) == "about 1 minute"
expect gap_name(90 * minute - 1) == "about 1 hour" and gap_name(90 * minute) == "about 2 hours"
expect gap_name(59 * minute + 30_000) == "about 1 hour"
expect gap_name(23 * hour + 30 * minute) == "about 1 day"
expect gap_name(364 * day + 12 * hour) == "about 1 year" and gap_name(364 * day) == "364 days"
expect gap_name(year + 182 * day) == "about 1 year" and gap_name(20 * year - 1) == "about 20 years"
expect gaps.all(gap => not gap_name(gap).starts_with("about"))

test "the gaps on offer climb from a blink to twenty years" {
  expect gaps.first() == 100 and gaps.last() == 630_720_000_000
  for i in 1..gaps.size { expect gaps[i - 1] < gaps[i] }
}

expect rung_of(3500) == 6.25 and rung_of(18 * year) == 29.6

test "any gap falls between the two on the ruler that are next to it" (gap: Gap) {
  for rung, other in gaps {
    expect (rung_of(gap) < F64(rung)) == (gap < other) and rung_of(other) == F64(rung)
  }
}

// Reads words such as "3 days" back, using none of the constants above.
fn milliseconds_in(words: Str) -> F64 {
  (number, unit) = words.cut(' ')
  seconds = match unit else "" {
    "year" | "years" => 31_536_000.0
    "day" | "days" => 86_400.0
    "hour" | "hours" => 3600.0
    "minute" | "minutes" => 60.0
    "second" | "seconds" => 1.0
    else => panic("there's no such unit")
  }

  ((number.to_float() else panic("that isn't a number")) * seconds * 1000.0).round()
}

test "the words for a sum of gaps lose nothing" (first: Gap, other: Gap) {
  var total = 0.0
  for words in exactly(first + other).split_text(", ") { total += milliseconds_in(words) }
  expect total == F64(first + other)
}

test "a gap of a minute or more is named by the nearest whole number of its largest unit" (
  count: u16,
  extra: Gap,
) {
  (unit, most) = each((minute, 59), (hour, 23), (day, 364), (year, 19))
  whole = unit * (1 + Int(count) % most)
  rest = each(0, 1, unit / 2 - 1, unit / 2, unit - 1, extra % unit)
  name = gap_name(whole + rest)
  expect name.starts_with("about ") == (rest > 0)
  expect milliseconds_in(name.strip_prefix("about ") else name)
    == F64(if 2 * rest < unit { whole } else { whole + unit })
}
