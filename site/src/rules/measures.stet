// The things that change steadily. Each is worked out from a world, so none of them can depend on
// the gaps that led to it.
import ./clock { blink, day, hour, year }
import ./events { Event }
import ./world { World }

pub const nanometers_per_meter = 1_000_000_000
const age_at_takeoff = 22

pub type Season = winter | spring | summer | autumn
pub type Light = day | dusk | night

// The takeoff is in the middle of February.
pub table season_on(day_of_year: Int) -> Season {
  60..=119  => :spring
  120..=209 => :summer
  210..=279 => :autumn
  else      => :winter
}

pub table light_at(hour_of_day: Int) -> Light {
  7..=16   => :day
  17 or 18 => :dusk
  else     => :night
}

pub fn season_at(time: Int) -> Season { season_on(time % year / day) }

pub fn season(world: World) -> Season { season_at(world.now) }

// The takeoff is at two in the afternoon.
pub fn light(world: World) -> Light { light_at((14 + world.now / hour) % 24) }

pub fn arvids_age(world: World) -> Int { age_at_takeoff + world.now / year }

// He covers twenty meters a second until he comes down.
pub fn meters_flown(world: World) -> Int {
  landing = if world.past.saw(:sets_the_record) { Event.sets_the_record } else { Event.lands }
  (if world.past.is_airborne() { world.now } else { landing.at }) / 50
}

// His heart beats 75 times a minute, and the first beat in the story is an event.
pub fn heartbeats(world: World) -> Int {
  death = if world.past.saw(:heart_stops) { Event.heart_stops } else { Event.dies_old }
  (min(world.now, death.at) + 800 - Event.heart_beats.at) / 800
}

// A spruce gains a nanometer in each blink, which comes to about 32 centimeters a year.
pub fn spruce_nanometers(world: World) -> Int {
  if not world.past.has_a_spruce() { return 0 }
  if world.past.saw(:seedling_rises) { return (world.now - Event.seedling_rises.at + year) / blink }
  lost = if world.past.saw(:spruce_snaps) { nanometers_per_meter / 4 } else { 0 }
  nanometers_per_meter - lost + world.now / blink
}

pub fn spruce_meters(world: World) -> F64 { F64(spruce_nanometers(world)) / nanometers_per_meter }

// Says a length to one decimal place, in the largest unit that it has one of.
pub fn spell_length(nanometers: Int) -> Text {
  units = [
    (nanometers_per_meter, "meter"),
    (10_000_000, "centimeter"),
    (1_000_000, "millimeter"),
    (1000, "micron"),
  ]
  (size, name) = units.first_where(unit => unit.0 <= nanometers) else (1, "nanometer")
  tenths = nanometers * 10 / size
  if tenths % 10 == 0 { return (tenths / 10).with_noun(name, "{name}s") }
  "{tenths / 10}.{tenths % 10} {name}s"
}
