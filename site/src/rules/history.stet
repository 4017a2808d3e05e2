// What makes a past one that could really have come about, and the proof that waiting keeps it so.
// None of this is built into the page.
import ./events { Event }
import ./plot { Past }
import ./timetable { due, settle }

// The past as it stood when an event's turn came.
pub spec fn leading_up_to(past: Past, event: Event) -> Past {
  Past { ..past, happened: past.happened.filter(other => Int(other) < Int(event)) }
}

pub spec fn had_cause(past: Past, event: Event) -> Bool {
  leading_up_to(past, event).leads_to(event)
}

// Whether the events are in the order of their rows in events.stet, with none repeated.
pub spec fn are_in_turn(events: [Event]) -> Bool {
  every later in 0..events.size {
    every earlier in 0..later { Int(events[earlier]) < Int(events[later]) }
  }
}

// Whether just those events were added that fell due and had their cause.
pub spec fn is_resolved(before: Past, after: Past, start: Int, end: Int) -> Bool {
  every event: Event {
    after.saw(event) == (before.saw(event) or (start < event.at <= end and had_cause(after, event)))
  }
}

pub proof fn waiting_resolves(past: Past, start: Int, end: Int) {
  require are_in_turn(past.happened) and every event in past.happened { event.at <= start }

  spec events = due(Event.all, start, end)
  claim past.happened.size + events.size <= Size.max_items()
  claim are_in_turn(settle(past, events).happened)
  claim is_resolved(past, settle(past, events), start, end)

  few_are_in_turn(past.happened)
  all_are_listed()
  due_is_exact(Event.all, start, end)
  prove are_in_turn(past.happened + events) by {
    prove every earlier in past.happened {
      every later in events { Int(earlier) < Int(later) }
    } by {
      turns_follow_time(later, earlier)
    }
  }

  settle_is_exact(past, events, :takeoff)
  prove every event: Event {
    settle(past, events).saw(event)
      == (past.saw(event) or (events.has(event) and had_cause(settle(past, events), event)))
  } by {
    settle_is_exact(past, events, event)
  }
}

pub proof fn turns_follow_time(one: Event, other: Event) {
  claim if Int(one) <= Int(other) { one.at <= other.at }
}

pub proof fn few_are_in_turn(events: [Event]) {
  require are_in_turn(events)
  claim events.size <= Event.all.size

  prove every i in 0..events.size { i <= Int(events[i]) }
}

proof fn all_are_listed() {
  claim are_in_turn(Event.all) and every event: Event { Event.all.has(event) }
}

proof fn due_is_exact(events: [Event], start: Int, end: Int) {
  require are_in_turn(events)
  claim are_in_turn(due(events, start, end))
  claim every event: Event {
    due(events, start, end).has(event) == (events.has(event) and start < event.at <= end)
  }
}

proof fn settle_is_exact(past: Past, events: [Event], event: Event) {
  require past.happened.size + events.size <= Size.max_items()
  require are_in_turn(past.happened + events)
  claim are_in_turn(settle(past, events).happened)
  claim settle(past, events).saw(event)
    == (past.saw(event) or (events.has(event) and had_cause(settle(past, events), event)))

  if events.is_empty() { return }
  last = events.size - 1
  settle_is_exact(past, events[..last], event)
  timetable.settle_ends(past, events)
}
