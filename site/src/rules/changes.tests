import ./clock { blink, day, hour, minute, second, year }
import ./lives { lived }

fn shown(from: World, gap: Int) -> Change { headline(from, from.after(gap)) }

expect shown(World(), blink) == :event(:strap_slips)
expect shown(World(), second) == :event(:apex)
expect shown(World(), minute) == :event(:crashes)
expect shown(World(), 20 * year) == :event(:marries_the_dentist)

test "a great event isn't shown again in the next panel" {
  expect shown(World().after(3500), second) == :event(:spruce_snaps)
}

test "a quiet gap shows the greatest of the steady changes" {
  expect shown(World().after(1300), blink) == :drift(:flight)
  middle_aged = World().after(30 * year)
  expect shown(middle_aged, year) == :drift(:growth)
  expect shown(middle_aged.after(59 * day), day) == :drift(:season)
  expect shown(middle_aged, 6 * hour) == :drift(:light)
  expect shown(middle_aged, minute) == :drift(:pulse)
  expect shown(middle_aged, blink) == :drift(:tiny_growth)
  expect shown(lived([], 160 * year), minute) == :drift(:orbit)
}
