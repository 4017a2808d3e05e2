// The story's time. It's counted in whole milliseconds from the takeoff, so that a blink and twenty
// years add up with no rounding. Every year has 365 days.

pub const blink = 100
pub const second = 1000
pub const minute = 60 * second
pub const hour = 60 * minute
pub const day = 24 * hour
pub const year = 365 * day

pub type Gap = Int where blink <= it <= 20 * year

// The gaps that the page offers, from shortest to longest. The rules hold for any Gap.
pub const gaps: List<Gap> = [
  blink, 2 * blink, 3 * blink, 5 * blink,
  second, 2 * second, 3 * second, 5 * second, 10 * second, 30 * second,
  minute, 5 * minute, 15 * minute,
  hour, 3 * hour, 6 * hour, 12 * hour,
  day, 3 * day, 7 * day, 14 * day, 30 * day, 90 * day, 180 * day,
  year, 2 * year, 3 * year, 5 * year, 10 * year, 15 * year, 20 * year,
]

data Parts { years: Int, days: Int, hours: Int, minutes: Int, milliseconds: Int }

fn split(time: Int) -> Parts {
  require time >= 0
  claim time
    == result.years * year
      + result.days * day
      + result.hours * hour
      + result.minutes * minute
      + result.milliseconds
  claim 0 <= result.days < 365 and 0 <= result.hours < 24 and 0 <= result.minutes < 60
  claim 0 <= result.milliseconds < minute

  Parts {
    years: time / year,
    days: time % year / day,
    hours: time % day / hour,
    minutes: time % hour / minute,
    milliseconds: time % minute,
  }
}

fn spell_seconds(milliseconds: Int) -> Text {
  if milliseconds % second == 0 {
    return (milliseconds / second).with_noun("second", "seconds")
  }

  var fraction = (milliseconds % second).zero_pad(3)
  while fraction.ends_with("0") { fraction.truncate(fraction.size - 1) }
  "{milliseconds / second}.{fraction} seconds"
}

fn spell_parts(time: Int) -> List<Text> {
  parts = split(time)
  var words = List<Text>()
  if parts.years > 0 { words.push(parts.years.with_noun("year", "years")) }
  if parts.days > 0 { words.push(parts.days.with_noun("day", "days")) }
  if parts.hours > 0 { words.push(parts.hours.with_noun("hour", "hours")) }
  if parts.minutes > 0 { words.push(parts.minutes.with_noun("minute", "minutes")) }
  if parts.milliseconds > 0 or time == 0 { words.push(spell_seconds(parts.milliseconds)) }
  words
}

// Says a length of time with nothing left out, as in "20 years, 3 days, 0.1 seconds".
pub fn exactly(time: Int) -> Text { spell_parts(time).join(", ") }

fn largest_unit(time: Int) -> Int {
  [year, day, hour, minute].first_where(unit => unit <= time) else blink
}

// Says a length of time to the nearest of its largest unit, as in "20 years".
pub fn roughly(time: Int) -> Text {
  unit = largest_unit(time)
  exactly((time + unit / 2) / unit * unit)
}

// Whether a gap is short to say, with nothing left out.
pub fn has_exact_name(gap: Gap) -> Bool { gap < minute or gap % largest_unit(gap) == 0 }

pub fn gap_name(gap: Gap) -> Text {
  if gap == blink { return "a blink" }
  if has_exact_name(gap) { exactly(gap) } else { "about {roughly(gap)}" }
}

// Where a gap falls on a logarithmic scale, from 0 for a blink to 1 for twenty years.
pub fn share_of_ruler(gap: Gap) -> F64 { (F64(gap) / blink).ln() / (20.0 * year / blink).ln() }

// Where a gap falls among the ruler's own, as in 6.5 for one that's between the seventh and eighth.
pub fn rung_of(gap: Gap) -> F64 {
  above = gaps.partition_point(other => other < gap)
  if gaps[above] == gap { return F64(above) }
  (shorter, longer) = (gaps[above - 1], gaps[above])
  F64(above - 1) + F64(gap - shorter) / F64(longer - shorter)
}
