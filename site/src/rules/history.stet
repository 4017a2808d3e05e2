// What makes a past one that could really have come about, and the proof that waiting and choosing
// keep it so. None of this is built into the page.
import ./choices { Choice }
import ./events { Event }
import ./plot { Past }
import ./timetable { due, settle }

// The past as it stood when an event's turn came.
pub spec fn leading_up_to(past: Past, event: Event) -> Past {
  Past { ..past, happened: past.happened.filter(other => Int(other) < Int(event)) }
}

pub spec fn had_cause(past: Past, event: Event) -> Bool {
  leading_up_to(past, event).leads_to(event)
}

// Whether the events are in the order of their rows in events.stet, with none repeated.
pub spec fn are_in_turn(events: [Event]) -> Bool {
  every later in 0..events.size {
    every earlier in 0..later { Int(events[earlier]) < Int(events[later]) }
  }
}

// Whether just those events were added that fell due and had their cause.
pub spec fn is_resolved(before: Past, after: Past, start: Int, end: Int) -> Bool {
  every event: Event {
    after.saw(event) == (before.saw(event) or (start < event.at <= end and had_cause(after, event)))
  }
}

// The strap can still be saved after its second slip, and a waltz can be hummed at any time. So the
// choice that bears on one of these is still on offer after it.
pub spec fn is_exception(event: Event) -> Bool {
  may_outlast(:reach_for_strap, event) or may_outlast(:hum, event)
}

spec fn may_outlast(choice: Choice, event: Event) -> Bool {
  (choice == :reach_for_strap and event is :strap_caught | :strap_frays)
    or (choice == :hum and event == :waltz_returns)
}

// Whether all that was due by now has gone just as the choices say, however late they were made.
pub spec fn fits_choices(past: Past, now: Int) -> Bool {
  opaque

  every event: Event {
    is_exception(event) or past.saw(event) == (event.at <= now and had_cause(past, event))
  }
}

// Whether each choice that was made had what it needs. Only the last climb can lose that later.
pub spec fn were_allowed(past: Past, now: Int) -> Bool {
  opaque

  every choice: Choice {
    if past.chose(choice) {
      choice.opens <= now and (choice == :climb_again or past.sets_the_scene(choice))
    }
  }
}

pub proof fn waiting_keeps_them_allowed(before: Past, after: Past, start: Int, end: Int) {
  require start <= end and were_allowed(before, start) and is_resolved(before, after, start, end)
  require after.chosen == before.chosen
  claim were_allowed(after, end)
}

pub proof fn choosing_keeps_them_allowed(past: Past, chosen: Past, choice: Choice, now: Int) {
  require chosen.happened == past.happened and chosen.chosen == past.chosen + [choice]
  require were_allowed(past, now) and choice.opens <= now and past.allows(choice)
  claim were_allowed(chosen, now)
}

// If this fails, a choice in choices.stet stays open past the time of an event that depends on it.
pub proof fn a_choice_closes_before_what_it_decides(
  past: Past,
  chosen: Past,
  choice: Choice,
  event: Event,
) {
  require chosen.happened == past.happened and chosen.chosen == past.chosen + [choice]
  require event.at < choice.closes and not may_outlast(choice, event)
  claim chosen.leads_to(event) == past.leads_to(event)
}

pub proof fn choosing_keeps_the_fit(past: Past, chosen: Past, choice: Choice, now: Int) {
  require chosen.happened == past.happened and chosen.chosen == past.chosen + [choice]
  require fits_choices(past, now) and now < choice.closes
  claim fits_choices(chosen, now)

  prove every event: Event {
    if event.at <= now and not is_exception(event) {
      had_cause(chosen, event) == had_cause(past, event)
    }
  } by {
    a_choice_closes_before_what_it_decides(
      leading_up_to(past, event),
      leading_up_to(chosen, event),
      choice,
      event,
    )
  }
}

pub proof fn waiting_keeps_the_fit(before: Past, after: Past, start: Int, end: Int) {
  require start <= end and fits_choices(before, start) and is_resolved(before, after, start, end)
  require after.chosen == before.chosen and after.happened.starts_with(before.happened)
  require every i in before.happened.size..after.happened.size { start < after.happened[i].at }
  claim fits_choices(after, end)

  // The new events all have later turns, so they can't change what led up to an old one.
  spec added = after.happened[before.happened.size..]
  prove every event: Event {
    if event.at <= start { leading_up_to(after, event) == leading_up_to(before, event) }
  } by {
    prove every other in added { Int(other) >= Int(event) } by { turns_follow_time(other, event) }
  }
}

pub proof fn waiting_resolves(past: Past, start: Int, end: Int) {
  require are_in_turn(past.happened) and every event in past.happened { event.at <= start }

  spec events = due(Event.all, start, end)
  claim past.happened.size + events.size <= Size.max_items()
  claim are_in_turn(settle(past, events).happened)
  claim is_resolved(past, settle(past, events), start, end)

  few_are_in_turn(past.happened)
  all_are_listed()
  due_is_exact(Event.all, start, end)
  prove are_in_turn(past.happened + events) by {
    prove every earlier in past.happened {
      every later in events { Int(earlier) < Int(later) }
    } by {
      turns_follow_time(later, earlier)
    }
  }

  // Any event will do here, since this is only for the order of the result.
  settle_is_exact(past, events, :takeoff)
  prove every event: Event {
    settle(past, events).saw(event)
      == (past.saw(event) or (events.has(event) and had_cause(settle(past, events), event)))
  } by {
    settle_is_exact(past, events, event)
  }
}

pub proof fn turns_follow_time(one: Event, other: Event) {
  claim if Int(one) <= Int(other) { one.at <= other.at }
}

proof fn few_are_in_turn(events: [Event]) {
  require are_in_turn(events)
  claim events.size <= Event.all.size

  prove every i in 0..events.size { i <= Int(events[i]) }
}

pub proof fn filter_keeps_turns(events: [Event], keep: fn(Event) -> Bool) {
  require are_in_turn(events)
  claim are_in_turn(events.filter(keep))
}

pub proof fn all_are_listed() {
  claim are_in_turn(Event.all) and every event: Event { Event.all.has(event) }
}

proof fn due_is_exact(events: [Event], start: Int, end: Int) {
  require are_in_turn(events)
  claim are_in_turn(due(events, start, end))
  claim every event: Event {
    due(events, start, end).has(event) == (events.has(event) and start < event.at <= end)
  }
}

proof fn settle_is_exact(past: Past, events: [Event], event: Event) {
  require past.happened.size + events.size <= Size.max_items()
  require are_in_turn(past.happened + events)
  claim are_in_turn(settle(past, events).happened)
  claim settle(past, events).saw(event)
    == (past.saw(event) or (events.has(event) and had_cause(settle(past, events), event)))

  if events.is_empty() { return }
  last = events.size - 1
  settle_is_exact(past, events[..last], event)
  timetable.settle_ends(past, events)
}
