// What a gap would bring. It's found by letting the time pass on a copy of the world, so a forecast
// can't disagree with what then happens.
import ./changes { news }
import ./choices { Choice }
import ./clock { Gap, gaps }
import ./events { Event, Thread }
import ./world { World }

// What's waiting at the end of one gap, and what has happened since the end of the next shorter.
pub data Stop { chances: List<Choice>, events: List<Event> }

pub fn Stop.has_chance(self, thread: Thread) -> Bool {
  @chances.any(choice => choice.thread == thread)
}

pub fn Stop.has_event(self, thread: Thread) -> Bool { @events.any(event => event.thread == thread) }

spec fn promises(promised: [Choice], arrival: World) -> Bool {
  every choice: Choice {
    promised.has(choice) == (choice != :hum and arrival.offers(choice))
  }
}

// What a gap is in time for.
pub fn in_time(world: World, gap: Gap) -> List<Choice> {
  claim promises(result, world.after(gap))

  world.after(gap).choices().filter(choice => choice != :hum)
}

// There's a Stop for each of the gaps on offer.
pub fn stops(world: World) -> List<Stop> {
  // What it promises is what's on offer on arrival.
  claim result.size == gaps.size
  claim every rung, stop in result { promises(stop.chances, world.after(gaps[rung])) }

  var found = List<Stop>(), earlier = copy world
  for gap in gaps {
    later = world.after(gap)
    found.push(Stop { chances: in_time(world, gap), events: news(earlier, later) })
    earlier = later
  }

  found
}

// The chances that open or are open in a gap, and that close before it's over.
pub fn lapsed(world: World, gap: Gap) -> List<Choice> {
  Choice.all.filter(choice => {
    remaining = choice.closes - world.now
    0 < remaining <= gap and world.after(remaining - 1).offers(choice)
  })
}
