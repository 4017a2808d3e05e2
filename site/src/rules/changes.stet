// What has changed between two worlds, and which of those changes a panel should show.
import ./events { Event }
import ./history { are_in_turn }
import ./measures { heartbeats, light, meters_flown, season, spruce_nanometers }
import ./world { World }

// The steady changes. Each weighs less than any event, so one is shown only after a quiet gap.
pub table Drift | weight: Int {
  flight        | 7
  growth        | 6
  season        | 5
  light         | 4
  pulse         | 3
  tiny_growth   | 2
  orbit         | 1
}

pub type Change = event(Event) | drift(Drift)

pub fn Change.weight(self) -> Int {
  match self {
    :event(event) => event.weight
    :drift(drift) => drift.weight
  }
}

const nanometers_per_centimeter = 10_000_000

pub fn has_changed(change: Change, before: World, after: World) -> Bool {
  grown = spruce_nanometers(after) - spruce_nanometers(before)
  match change {
    :event(event) => after.past.saw(event) and not before.past.saw(event)
    :drift(:flight) => meters_flown(after) > meters_flown(before)
    :drift(:growth) => grown >= nanometers_per_centimeter
    :drift(:season) => season(after) != season(before)
    :drift(:light) => light(after) != light(before)
    :drift(:pulse) => heartbeats(after) > heartbeats(before)
    :drift(:tiny_growth) => grown > 0
    :drift(:orbit) => after.now > before.now
  }
}

spec fn has_happened(event: Event, before: World, after: World) -> Bool {
  after.past.happened.has(event) and not before.past.happened.has(event)
}

// The events between two worlds, in the order that they happened.
pub fn news(before: World, after: World) -> List<Event> {
  claim every event: Event { result.has(event) == has_happened(event, before, after) }
  claim are_in_turn(result)

  after.past.happened.filter(event => not before.past.saw(event))
}

// Whether `shown` really changed, and nothing else that changed outweighs it.
pub spec fn is_most_consequential(shown: Change, before: World, after: World) -> Bool {
  has_changed(shown, before, after) and every other: Change {
    if has_changed(other, before, after) { other.weight() <= shown.weight() }
  }
}

fn weightiest(events: [Event]) -> Event? {
  proved require are_in_turn(events)
  claim (result is none) == events.is_empty()
  claim if result is some(best) {
    events.has(best) and every other in events {
      other.weight < best.weight or (other.weight == best.weight and best.at <= other.at)
    }
  }

  prove every later in 0..events.size {
    every earlier in 0..later { events[earlier].at <= events[later].at }
  } by {
    history.turns_follow_time(events[earlier], events[later])
  }

  events.max_by(event => event.weight)
}

// The most consequential change. Of two that weigh the same, it's the earlier.
pub fn headline(before: World, after: World) -> Change {
  require before.now < after.now
  claim is_most_consequential(result, before, after)

  // However small the event, it's never passed over for something like the weather.
  claim (result is :event(_)) == not news(before, after).is_empty()

  // Whatever came before the event that's shown weighs less.
  claim every other in news(before, after) {
    result is :event(shown) and (shown.at <= other.at or other.weight < shown.weight)
  }

  if weightiest(news(before, after)) is some(event) { return :event(event) }
  drifts = Drift.all.filter(drift => has_changed(:drift(drift), before, after))
  :drift(drifts.max_by(drift => drift.weight) else panic("the Earth always moves"))
}

// The rest of a gap's events, apart from its headline. Each list is in order of time.
pub data Unseen { greatest: List<Event>, others: List<Event> }

pub fn unseen(before: World, after: World) -> Unseen {
  require before.now < after.now

  // Each of them is listed once, and nothing else is.
  claim every event: Event {
    (result.greatest.has(event) or result.others.has(event))
      == (has_happened(event, before, after) and :event(event) != headline(before, after))
  }

  claim every event in result.greatest { not result.others.has(event) }
  claim are_in_turn(result.greatest) and are_in_turn(result.others)

  // No "smaller thing" outweighs one on top.
  claim every great in result.greatest {
    every other in result.others { other.weight <= great.weight }
  }

  shown = headline(before, after)
  events = news(before, after).filter(event => :event(event) != shown)
  var greatest = events.sorted_by(event => -event.weight)
  greatest.truncate(3)

  // Picking both lists out of `events` keeps them in order of time.
  proof history.filter_keeps_turns(events, event => greatest.has(event))
  proof history.filter_keeps_turns(events, event => not greatest.has(event))
  Unseen {
    greatest: events.filter(event => greatest.has(event)),
    others: events.filter(event => not greatest.has(event)),
  }
}
