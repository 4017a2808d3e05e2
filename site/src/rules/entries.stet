// The moments that a reader can go straight to. Like a forecast, each is found by letting the time
// pass on a copy of the world.
import ./changes { headline }
import ./choices { Choice }
import ./clock { Gap, blink, year }
import ./events { Event, Thread }
import ./history
import ./names { event_name }
import ./story { Panel, Story, is_made_from }
import ./timetable { due }
import ./world { World }

pub type Target = event(Event) | choice(Choice)

// A line of "Coming up".
pub data Entry { target: Target, gap: Gap }

pub fn Entry.name(self) -> Str {
  match @target {
    :event(event) => event_name(event)
    :choice(choice) => choice.label
  }
}

pub fn Entry.thread(self) -> Thread {
  match @target {
    :event(event) => event.thread
    :choice(choice) => choice.thread
  }
}

spec fn is_shortest_way(world: World, choice: Choice, gap: Int) -> Bool {
  world.after(gap).offers(choice)
    and every shorter in blink..gap { not world.after(shorter).offers(choice) }
}

// Whether an entry belongs in the list that looks ahead from a panel.
spec fn belongs(panel: Panel, entry: Entry) -> Bool {
  match entry.target {
    :event(event) => panel.world.now + entry.gap == event.at
      and headline(panel.world, panel.departure().after(entry.gap)) == :event(event)
    :choice(choice) => choice != :hum and is_shortest_way(panel.departure(), choice, entry.gap)
  }
}

// At one instant the event is first, and then come the choices in their usual order.
spec fn are_in_order(first: Entry, next: Entry) -> Bool {
  if first.gap != next.gap { return first.gap < next.gap }
  if first.target is :choice(one) { next.target is :choice(other) and Int(one) <= Int(other) }
}

fn Entry.place(self) -> (Int, Int) {
  (@gap, if @target is :choice(choice) { 1 + Int(choice) } else { 0 })
}

pub fn coming_up(story: Story) -> List<Entry> {
  claim every entry: Entry {
    result.has(entry) == (story.panels.size < 13 and belongs(story.latest(), entry))
  }

  claim every i in 1..result.size { are_in_order(result[i - 1], result[i]) }

  if story.panels_left() == 0 { return [] }
  panel = story.latest()
  events = event_entries(panel, Event.all)
  choices = choice_entries(panel, Choice.all)
  proof history.all_are_listed()
  proof all_choices_are_listed()
  (events + choices).sorted_by(entry => entry.place())
}

fn event_entries(panel: Panel, events: [Event]) -> List<Entry> {
  claim every entry: Entry {
    result.has(entry)
      == (entry.target is :event(event) and events.has(event) and belongs(panel, entry))
  }

  events.filter_map(event => event_entry(panel, event))
}

fn choice_entries(panel: Panel, choices: [Choice]) -> List<Entry> {
  proved require panel.world.now <= 240 * year and panel.world.past.chosen.size <= 12
  claim every entry: Entry {
    result.has(entry)
      == (entry.target is :choice(choice) and choices.has(choice) and belongs(panel, entry))
  }

  choices.filter_map(choice => choice_entry(panel, choice))
}

fn event_entry(panel: Panel, event: Event) -> Entry? {
  claim every entry: Entry {
    (result == entry) == (entry.target == :event(event) and belongs(panel, entry))
  }

  gap = try Gap.of(event.at - panel.world.now)
  if headline(panel.world, panel.departure().after(gap)) != :event(event) { return none }
  Entry { target: :event(event), gap }
}

fn choice_entry(panel: Panel, choice: Choice) -> Entry? {
  proved require panel.world.now <= 240 * year and panel.world.past.chosen.size <= 12
  claim every entry: Entry {
    (result == entry) == (entry.target == :choice(choice) and belongs(panel, entry))
  }

  if choice == :hum { return none }
  Entry { target: :choice(choice), gap: try shortest_gap(panel.departure(), choice) }
}

fn shortest_gap(world: World, choice: Choice) -> Gap? {
  proved require world.now <= 240 * year
  claim if result is some(gap) { world.after(gap).offers(choice) }
  claim every other: Gap {
    if world.after(other).offers(choice) { result is some(gap) and gap <= other }
  } by {
    time_can_pass(world, other)
    if world.after(other).offers(choice) { an_offer_has_an_opening(world, choice, other) }
  }

  openings(world, choice).filter(gap => world.after(gap).offers(choice)).min()
}

// A choice can come on offer only when it opens, or when something happens while it's open.
fn openings(world: World, choice: Choice) -> List<Gap> {
  claim every gap: Gap {
    if is_opening(world, choice, gap) { result.has(gap) }
  }

  earliest = max(world.now + blink, choice.opens)
  times = [earliest] + due(Event.all, earliest, choice.closes).map(event => event.at)
  times.filter_map(time => Gap.of(time - world.now))
}

// These two are from the reader's side, and `next` is the panel that a gap would make.
pub proof fn what_is_aimed_at_is_what_comes(story: Story, entry: Entry, next: Panel) {
  require coming_up(story).has(entry)
  require is_made_from(story.latest(), next) and next.gap == entry.gap
  claim if entry.target is :event(event) { next.shown == :event(event) and not next.is_late() }
  claim if entry.target is :choice(choice) { next.world.offers(choice) }

  a_gap_can_pass(story, entry.gap)
}

pub proof fn what_one_gap_can_reach_is_listed(story: Story, next: Panel, target: Target) {
  require story.panels.size < 13 and is_made_from(story.latest(), next)
  require match target {
    :event(event) => next.shown == :event(event) and next.lateness() == 0
    :choice(choice) => choice != :hum and next.world.offers(choice)
  }

  claim any entry in coming_up(story) { entry.target == target and entry.gap <= next.gap }

  a_gap_can_pass(story, next.gap)
  spec gap = if target is :choice(choice) {
    shortest_gap(story.latest().departure(), choice) else next.gap
  } else {
    next.gap
  }

  prove coming_up(story).has(Entry { target, gap })
}

// The rest is only for the proofs above.
spec fn is_opening(world: World, choice: Choice, gap: Int) -> Bool {
  spec time = world.now + gap
  choice.opens <= time < choice.closes
    and (gap == blink or time == choice.opens or any event in Event.all { event.at == time })
}

proof fn an_offer_has_an_opening(world: World, choice: Choice, gap: Gap) {
  require world.now <= 240 * year and world.after(gap).offers(choice)
  claim any first in openings(world, choice) { first <= gap and world.after(first).offers(choice) }

  if is_opening(world, choice, gap) { return }

  time_can_pass(world, gap - 1)
  a_quiet_instant_changes_nothing(world, gap)
  an_offer_has_an_opening(world, choice, gap - 1)
}

proof fn a_quiet_instant_changes_nothing(world: World, gap: Gap) {
  require world.now <= 240 * year and every event in Event.all { event.at != world.now + gap }
  claim world.after(gap - 1).past == world.after(gap).past

  nothing_more_is_due(Event.all, world.now, world.now + gap)
}

proof fn nothing_more_is_due(events: [Event], start: Int, end: Int) {
  require end > 0 and every event in events { event.at != end }
  claim due(events, start, end - 1) == due(events, start, end)

  if not events.is_empty() { nothing_more_is_due(events[..events.size - 1], start, end) }
}

// No story is old enough for its clock to overflow.
proof fn time_can_pass(world: World, time: Int) {
  require world.now <= 240 * year and 0 <= time <= 20 * year
  claim world.after(time) returns _

  history.waiting_resolves(world.past, world.now, world.now + time)
}

proof fn a_gap_can_pass(story: Story, gap: Gap) {
  claim story.latest().departure() returns _
  claim story.latest().departure().after(gap) returns _

  time_can_pass(story.latest().departure(), gap)
}

proof fn all_choices_are_listed() {
  claim every choice: Choice { Choice.all.has(choice) }
}
