expect exactly(0) == "0 seconds"
expect exactly(1000) == "1 second"
expect exactly(1050) == "1.05 seconds"
expect exactly(86_400_000) == "1 day"
expect exactly(630_720_000_100) == "20 years, 0.1 seconds"

expect exactly(year + 364 * day + 23 * hour + 59 * minute + 59_999)
  == "1 year, 364 days, 23 hours, 59 minutes, 59.999 seconds"

expect roughly(3 * day + 11 * hour) == "3 days" and roughly(14 * day - 3500) == "14 days"
expect roughly(year - hour) == "1 year" and roughly(1200) == "1.2 seconds"
expect gap_name(100) == "a blink" and gap_name(200) == "0.2 seconds"

test "the gaps on offer climb from a blink to twenty years" {
  expect gaps.first() == 100 and gaps.last() == 630_720_000_000
  for i in 1..gaps.size { expect gaps[i - 1] < gaps[i] }
}

// Reads words such as "3 days" back, using none of the constants above.
fn milliseconds_in(words: Str) -> F64 {
  (number, unit) = words.cut(' ')
  seconds = match unit else "" {
    "year" | "years" => 31_536_000.0
    "day" | "days" => 86_400.0
    "hour" | "hours" => 3600.0
    "minute" | "minutes" => 60.0
    "second" | "seconds" => 1.0
    else => panic("there's no such unit")
  }

  ((number.to_float() else panic("that isn't a number")) * seconds * 1000.0).round()
}

test "the words for a sum of gaps lose nothing" (first: Gap, other: Gap) {
  var total = 0.0
  for words in exactly(first + other).split_text(", ") { total += milliseconds_in(words) }
  expect total == F64(first + other)
}
