import ../rules/changes { headline }
import ../rules/choices { Choice }
import ../rules/clock { blink, day, hour, minute, year }
import ../rules/lives { lived }

fn said(start: Int, gap: Int) -> Text {
  before = World().after(start)
  caption(headline(before, before.after(gap)), before, before.after(gap))
}

expect said(0, blink) == "The strap on his left boot slips one hole."
expect said(1200, 300) == "The hill slides by: 6 meters more, and 30 in all."
expect said(30 * year, 2 * year) == "The spruce puts on 63 centimeters."
expect said(30 * year + 59 * day, day) == "It's spring in the valley."
expect said(30 * year, 3 * hour) == "The sun goes down behind the hill."
expect said(30 * year, day) == "Arvid's heart beats 108,000 times."
expect said(30 * year, 300) == "Arvid's heart beats once."
expect said(30 * year, blink) == "The spruce grows by 1 nanometer. Nobody notices."
expect said(160 * year, minute) == "The Earth carries the valley 1,800 kilometers round the sun."

test "the figures in the captions are those of the world" {
  expect event_caption(:lands).contains("{meters_flown(lived([:reach_for_strap], day))} meters")
  record = lived([:reach_for_strap, :lean], day)
  expect event_caption(:sets_the_record).contains("{meters_flown(record)} meters")
  expect event_caption(:child_flies).contains("Sunday") and Event.child_flies.at % (7 * day) == 0
  for event in [Event.heart_stops, Event.dies_old] {
    expect event_caption(event).contains("dies at {22 + event.at / year},")
  }
}

test "each event has a caption of its own, short enough for two lines" {
  expect Set.of(Event.all.map(event => Text(event_caption(event)))).size == Event.all.size
  for event in Event.all { expect event_caption(event).char_count() <= 80 }
}

test "each choice has a balloon of its own" {
  expect Set.of(Choice.all.map(choice => Text(balloon(choice)))).size == Choice.all.size
}
