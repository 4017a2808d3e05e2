import ./choices { Choice }
import ./clock { blink, day, gaps, hour, minute, second, year }
import ./lives { lived, some_choices }

fn shown(from: World, gap: Int) -> Change { headline(from, from.after(gap)) }

expect shown(World(), blink) == :event(:strap_slips)
expect shown(World(), second) == :event(:apex)
expect shown(World(), minute) == :event(:crashes)
expect shown(World(), 20 * year) == :event(:marries_the_dentist)

test "a great event isn't shown again in the next panel" {
  expect shown(World().after(3500), second) == :event(:spruce_snaps)
}

test "a quiet gap shows the greatest of the steady changes" {
  expect shown(World().after(1300), blink) == :drift(:flight)
  middle_aged = World().after(30 * year)
  expect shown(middle_aged, year) == :drift(:growth)
  expect shown(middle_aged.after(59 * day), day) == :drift(:season)
  expect shown(middle_aged, 6 * hour) == :drift(:light)
  expect shown(middle_aged, minute) == :drift(:pulse)
  expect shown(middle_aged, blink) == :drift(:tiny_growth)
  expect shown(lived([], 160 * year), minute) == :drift(:orbit)
}

test "the great days of a life each get their panel" {
  choices: List<Choice> = [:steer_wide, :find_liv, :post_letter, :propose, :see_doctor]
  stretches = [
    (0, 5, Event.wedding),
    (5, 25, :tove_is_born),
    (25, 45, :spruce_felled),
    (45, 55, :golden_wedding),
    (55, 75, :dies_old),
  ]
  for (from, to, event) in stretches {
    expect headline(lived(choices, from * year), lived(choices, to * year)) == :event(event)
  }

  expect shown(World().after(45 * year), 20 * year) == :event(:heart_stops)
}

// No story has such a tie for its panel today, since something weightier always comes between.
expect weightiest([:cup_overflows, :hush, :liv_looks_down]) == :cup_overflows

test "three of the rest are on top, or all of them if there are fewer" (
  seed: u8,
  start: u8,
  gap: u8,
) {
  before = lived(some_choices(seed), gaps[Int(start) % gaps.size])
  after = before.after(gaps[Int(gap) % gaps.size])
  rest = max(after.past.happened.size - before.past.happened.size - 1, 0)
  listed = unseen(before, after)
  expect listed.greatest.size == min(rest, 3) and listed.others.size == max(rest - 3, 0)
}
