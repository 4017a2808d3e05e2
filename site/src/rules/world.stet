// The world at one moment, and the only two ways to get another: waiting and choosing.
import ./choices { Choice }

import ./events { Event }
import ./history { are_in_turn, fits_choices, is_resolved, were_allowed }
import ./plot { Past }
import ./timetable { due, settle }

pub type World { pub readonly now: Int, pub readonly past: Past }
  claim @now >= 0
  // Nothing happens before its time.
  claim every event in @past.happened { event.at <= @now }
  // Nothing happens twice, or out of turn.
  claim are_in_turn(@past.happened)
  // No choice comes too late to count, and nothing that it decides is left undone.
  claim fits_choices(@past, @now)
  claim were_allowed(@past, @now)

// The first panel's world, in which the jumper is just leaving the ramp.
pub fn World.new() -> World {
  claim result.now == 0

  World { now: 0, past: Past { happened: [:takeoff] } }
}

// The world once some time has passed, with nobody stepping in.
pub fn World.after(self, time: Int) -> World {
  require time >= 0
  claim result.now == @now + time
  claim result.past.chosen == @past.chosen

  // The past stays as it was, and whatever is new happened during this time.
  claim result.past.happened.starts_with(@past.happened)
  claim every i in @past.happened.size..result.past.happened.size {
    @now < result.past.happened[i].at
  }

  // Whatever is jumped past resolves: an event that falls due happens just if it has its cause.
  claim is_resolved(@past, result.past, @now, result.now)

  end = @now + time
  proof history.waiting_resolves(@past, @now, end)
  past = settle(@past, due(Event.all, @now, end))
  proof history.waiting_keeps_the_fit(@past, past, @now, end)
  proof history.waiting_keeps_them_allowed(@past, past, @now, end)
  World { now: end, past }
}

// This holds for any two lengths of time, so by repeating it a gap can be cut into any number.
pub proof fn a_long_gap_is_two_short_ones(world: World, first: Int, second: Int) {
  require first >= 0 and second >= 0

  // These two only say that the numbers and the list fit in the machine.
  require world.now + first + second <= Int.max_value()
  require world.past.happened.size + Event.all.size <= Size.max_items()
  claim world.after(first).after(second) == world.after(first + second)

  (start, middle, end) = (world.now, world.now + first, world.now + first + second)

  // It depends on the events being listed in order of time, so the build fails if one is misplaced.
  timetable.events_are_in_order()
  timetable.due_joins(Event.all, start, middle, end)
  timetable.settle_joins(world.past, due(Event.all, start, middle), due(Event.all, middle, end))
}

pub fn World.offers(self, choice: Choice) -> Bool {
  // A chance that's been jumped past never comes again, and nothing but humming is done twice.
  claim if result {
    @now < choice.closes and (choice == :hum or not @past.chose(choice))
  }

  choice.opens <= @now < choice.closes and @past.allows(choice)
}

pub fn World.choices(self) -> List<Choice> {
  claim every choice: Choice { result.has(choice) == @offers(choice) }

  Choice.all.filter(choice => @offers(choice))
}

// A choice takes no time, and changes nothing that has already happened.
pub fn World.choosing(self, choice: Choice) -> World {
  require @offers(choice)
  claim result.now == @now and result.past.happened == @past.happened
  claim result.past.chosen == @past.chosen + [choice]

  past = Past { ..@past, chosen: @past.chosen + [choice] }
  proof history.choosing_keeps_the_fit(@past, past, choice, @now)
  proof history.choosing_keeps_them_allowed(@past, past, choice, @now)
  World { now: @now, past }
}
