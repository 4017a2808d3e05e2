import random
import ./clock { day, gaps, hour, minute, second, year }
import ./script

fn story_of(moves: Str) -> Story {
  script.replay(moves) else panic("those moves aren't allowed")
}

fn listed(moves: Str) -> List<(Target, Int)> {
  coming_up(story_of(moves)).map(entry => (entry.target, Int(entry.gap)))
}

fn gap_to(target: Target, moves: Str) -> Gap? {
  coming_up(story_of(moves)).first_where(entry => entry.target == target)?.gap
}

test "the first panel has nine events and eighteen choices, and the crash crowds out the dance" {
  entries = listed("")
  expect entries.size == 27
  expect entries.filter(entry => entry.0 is :event(_)).map(entry => entry.1)
    == [100, 200, 600, 1000, 1600, 2200, 3500, year + 100 * day, 3 * year + 130 * day]
  expect entries[..3]
    == [(:event(:strap_slips), 100), (:choice(:reach_for_strap), 100), (:choice(:grin), 100)]
  expect entries.last() == (:choice(:mend_ramp), 18 * year)
}

test "the list counts the choice that's selected" {
  expect gap_to(:choice(:splint_spruce), "100") == 3900
  expect gap_to(:choice(:reach_for_strap), "100") == blink
  expect gap_to(:choice(:splint_spruce), "100-reach_for_strap") is none
  expect gap_to(:choice(:reach_for_strap), "100-reach_for_strap") is none
  expect gap_to(:event(:lands), "100-reach_for_strap") == 3400
}

test "twenty years is within reach, and a blink more isn't" {
  expect listed("{20 * year}.{10 * year}") == [
    (:event(:spruce_too_crooked), 2 * year + 300 * day),
    (:event(:liv_comes_home), 6 * year + 100 * day),
    (:choice(:knock), 6 * year + 100 * day),
    (:choice(:see_doctor), 10 * year),
    (:event(:heart_stops), 20 * year),
    (:choice(:leave_coffee), 20 * year),
    (:choice(:tell_story), 20 * year),
  ]
  expect listed("{20 * year}.{10 * year - blink}").map(entry => entry.0)
    == listed("{20 * year}.{10 * year}")[..4].map(entry => entry.0)
}

test "a choice that waits on an event is listed at that event, long after it opens" {
  moves = "{20 * year}.{20 * year}-see_doctor.{10 * year}"
  expect gap_to(:choice(:leave_coffee), moves) == 18 * year
}

test "what's over in less than a blink is out of reach" {
  expect gap_to(:choice(:grin), "399") == blink and gap_to(:choice(:grin), "400") is none
  expect gap_to(:event(:crashes), "3400") == blink and gap_to(:event(:crashes), "3401") is none
}

expect listed("100.".repeat(10) + "100") != [] and listed("100.".repeat(11) + "100") == []

// A story that goes by the list, by the ruler, and by uneven gaps such as a link may have.
fn wandered(seed: Int) -> Story {
  var dice = random.new(seed), story = Story()
  for _ in 0..dice.below(12) {
    known = coming_up(story).map(entry => entry.gap)
    picks = match dice.below(4) {
      0 | 1 if not known.is_empty() => known
      2 => gaps
      else => [20 * year, 20 * year - 1 - dice.below(year), blink + dice.below(second)]
    }

    expect story.jump(picks[dice.below(picks.size)])
    choices = story.latest().world.choices()
    expect story.choose(choices.get(dice.below(choices.size + 1)))
  }

  story
}

// Really spends a panel on every gap that ends at or beside a time in either table, shortest first.
fn by_trying(story: Story) -> List<Entry> {
  times =
    Event.all.map(event => event.at) + Choice.all.flat_map(choice => [choice.opens, choice.closes])
  ends = times.flat_map(time => [time - 1, time, time + 1]).map(time => time - story.age())
  var found = List<Entry>()
  for gap in (ends + [blink, 20 * year]).sorted().filter_map(end => Gap.of(end)) {
    var next = copy story
    expect next.jump(gap)
    var targets = next.latest().world.choices().map(choice => Target.choice(choice))
    if next.latest().shown is :event(event) and event.at == next.age() {
      expect not next.latest().is_late()
      targets.insert(0, :event(event))
    }

    for target in targets {
      if target == :choice(:hum) or found.any(entry => entry.target == target) { continue }
      found.push(Entry { target, gap })
    }
  }

  found
}

test "the list is just what's found by trying the gaps" (seed: u16) {
  story = wandered(seed)
  expect coming_up(story) == by_trying(story)
}

test "no two entries of a list have the same name" (seed: u16) {
  entries = coming_up(wandered(seed))
  expect Set.of(entries.map(entry => Text(entry.name()))).size == entries.size
}
