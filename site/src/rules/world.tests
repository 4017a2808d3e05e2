import ./choices { Choice }
import ./clock { Gap, blink, gaps, second }
import ./events { Event }
import ./lives { lived }

fn landing(choices: [Choice]) -> List<Event> {
  lived(choices, 5 * second).past.happened.filter(event => event.at >= 3500)
}

expect landing([]) == [:crashes, :spruce_snaps]
expect landing([:lean]) == [:crashes, :spruce_snaps]
expect landing([:steer_wide]) == [:tumbles]
expect landing([:reach_for_strap]) == [:lands]
expect landing([:reach_for_strap, :lean]) == [:sets_the_record]

test "a chance is there until the moment that it resolves, and then it's gone" {
  expect World().after(2199).offers(:reach_for_strap)
  expect not World().after(2199).past.saw(:strap_gives)
  expect not World().after(2200).offers(:reach_for_strap)
  expect World().after(2200).past.saw(:strap_gives)
}

test "only humming can be done twice" {
  world = World().after(blink).choosing(:grin).choosing(:hum)
  expect world.choices() == [:reach_for_strap, :hum]
}

test "something happens in each of the first twelve blinks" (choices: List<Choice>) {
  happened = lived(choices, 12 * blink).past.happened
  for count in 1..=12 { expect happened.any(event => event.at == count * blink) }
}

test "many short gaps give the world of one long one" (choices: List<Choice>, picks: List<u8>) {
  start = lived(choices, second)
  var world = copy start, total = 0
  for pick in picks {
    gap = gaps[Int(pick) % gaps.size]
    world = world.after(gap)
    total += gap
  }

  expect world == start.after(total)
}
