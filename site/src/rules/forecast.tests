import ./clock { blink, second, year }
import ./lives { lived, some_choices }

expect lapsed(World(), 499) == []
expect lapsed(World(), 500) == [:grin]
expect lapsed(World().after(blink).choosing(:grin), second) == [:taste_snow]

test "a chance isn't counted as lost if it would never have come" {
  expect lapsed(World(), 5 * second).has(:steer_wide)
  expect not lapsed(lived([:reach_for_strap], blink), 5 * second).has(:steer_wide)
}

test "a chance is lost just when it was on offer in the gap, and isn't at the end" (
  seed: u8,
  start: u8,
) {
  world = lived(some_choices(seed), Int(start) % 40 * blink)
  var seen = Set<Choice>()
  for blinks in 0..30 {
    for choice in world.after(blinks * blink).choices() { seen.add(choice) }
  }

  end = world.after(30 * blink)
  expect lapsed(world, 30 * blink)
    == Choice.all.filter(choice => seen.has(choice) and not end.offers(choice))
}

test "the stops have each event of the next twenty years once" (seed: u8, years: u8) {
  world = lived(some_choices(seed), Int(years) * year)
  expect stops(world).flat_map(stop => stop.events) == news(world, world.after(20 * year))
}

test "over a whole life too, a chance is lost just when it was on offer and isn't at the end" (
  seed: u8,
  start: u8,
  rung: u8,
) {
  world = lived(some_choices(seed), Choice.all[Int(start) % Choice.all.size].opens)
  gap = gaps[Int(rung) % gaps.size]

  // What's on offer can grow only when a chance opens or something happens.
  var seen = Set.of(world.choices())
  for moment in Choice.all.map(choice => choice.opens) + Event.all.map(event => event.at) {
    if not (world.now < moment <= world.now + gap) { continue }
    for choice in world.after(moment - world.now).choices() { seen.add(choice) }
  }

  end = world.after(gap)
  expect lapsed(world, gap)
    == Choice.all.filter(choice => seen.has(choice) and not end.offers(choice))
}
