// Works through the events that fall in a stretch of time, and shows that it makes no difference
// where that stretch is cut.
import ./events { Event }
import ./plot { Past }

// The events whose time comes after `start`, and no later than `end`.
pub fn due(events: [Event], start: Int, end: Int) -> List<Event> {
  events.filter(event => start < event.at <= end)
}

// Lets each event happen or not, according to all that has gone before it.
pub fn settle(past: Past, events: [Event]) -> Past {
  require past.happened.size + events.size <= Size.max_items()
  claim never panics
  claim result.chosen == past.chosen
  claim result.happened.size <= past.happened.size + events.size
  claim result.happened.starts_with(past.happened)
  claim every i in past.happened.size..result.happened.size { events.has(result.happened[i]) }

  var settled = copy past
  for event in events { settled = settle_one(settled, event) }

  settled
}

pub fn settle_one(take past: Past, event: Event) -> Past {
  if past.leads_to(event) { past.happened.push(event) }
  past
}

pub spec fn are_in_order(events: [Event]) -> Bool {
  every later in 0..events.size {
    every earlier in 0..later { events[earlier].at <= events[later].at }
  }
}

pub proof fn events_are_in_order() { claim are_in_order(Event.all) }

// Cutting a stretch of time in two only cuts its list of events in two.
pub proof fn due_joins(events: [Event], start: Int, middle: Int, end: Int) {
  require are_in_order(events) and start <= middle <= end
  claim due(events, start, middle) + due(events, middle, end) == due(events, start, end)

  if events.is_empty() { return }
  last = events.size - 1
  due_joins(events[..last], start, middle, end)
}

// Stopping partway through a list of events changes nothing.
pub proof fn settle_joins(past: Past, early: [Event], late: [Event]) {
  require past.happened.size + early.size + late.size <= Size.max_items()
  claim settle(settle(past, early), late) == settle(past, early + late)

  if late.is_empty() { return }
  last = late.size - 1
  settle_joins(past, early, late[..last])
  settle_ends(past, early + late)
}

pub proof fn settle_ends(past: Past, events: [Event]) {
  require 0 < events.size and past.happened.size + events.size <= Size.max_items()
  claim settle(past, events)
    == settle_one(settle(past, events[..events.size - 1]), events[events.size - 1])
}
