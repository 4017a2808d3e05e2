// The moments that a reader can go straight to. Like a forecast, each is found by letting the time
// pass on a copy of the world.
import ./changes { headline }
import ./choices { Choice }
import ./clock { Gap, blink }
import ./events { Event, Thread }
import ./names { event_name }
import ./story { Panel, Story }
import ./timetable { due }
import ./world { World }

pub type Target = event(Event) | choice(Choice)

// A line of "Coming up".
pub data Entry { target: Target, gap: Gap }

pub fn Entry.name(self) -> Str {
  match @target {
    :event(event) => event_name(event)
    :choice(choice) => choice.label
  }
}

pub fn Entry.thread(self) -> Thread {
  match @target {
    :event(event) => event.thread
    :choice(choice) => choice.thread
  }
}

spec fn is_shortest_way(world: World, choice: Choice, gap: Int) -> Bool {
  world.after(gap).offers(choice)
    and every shorter in blink..gap { not world.after(shorter).offers(choice) }
}

// Whether an entry belongs in the list that looks ahead from a panel.
spec fn belongs(panel: Panel, entry: Entry) -> Bool {
  spec arrival = panel.departure().after(entry.gap)
  match entry.target {
    :event(event) => arrival.now == event.at and headline(panel.world, arrival) == :event(event)
    :choice(choice) => choice != :hum and is_shortest_way(panel.departure(), choice, entry.gap)
  }
}

// At one instant the event is first, and then come the choices in their usual order.
fn Entry.place(self) -> (Int, Int) {
  (@gap, if @target is :choice(choice) { 1 + Int(choice) } else { 0 })
}

pub fn coming_up(story: Story) -> List<Entry> {
  claim every entry: Entry {
    result.has(entry) == (story.panels.size < 13 and belongs(story.latest(), entry))
  }

  claim every i in 1..result.size { result[i - 1].place() <= result[i].place() }

  if story.panels_left() == 0 { return [] }
  panel = story.latest()
  events = Event.all.filter_map(event => event_entry(panel, event))
  choices = Choice.all.filter_map(choice => choice_entry(panel, choice))
  (events + choices).sorted_by(entry => entry.place())
}

fn event_entry(panel: Panel, event: Event) -> Entry? {
  gap = try Gap.of(event.at - panel.world.now)
  if headline(panel.world, panel.departure().after(gap)) != :event(event) { return none }
  Entry { target: :event(event), gap }
}

fn choice_entry(panel: Panel, choice: Choice) -> Entry? {
  if choice == :hum { return none }
  Entry { target: :choice(choice), gap: try shortest_gap(panel.departure(), choice) }
}

// A choice can come on offer only when it opens, or when something happens while it's open.
fn shortest_gap(world: World, choice: Choice) -> Gap? {
  earliest = max(world.now + blink, choice.opens)
  times = [earliest] + due(Event.all, earliest, choice.closes).map(event => event.at)
  gaps = times.filter_map(time => Gap.of(time - world.now))
  gaps.filter(gap => world.after(gap).offers(choice)).min()
}
