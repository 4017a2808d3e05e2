// These read the canvas itself.
import test_tabs { BrowserTab, TestColor, css, open_tab, wait }
import ./reader { on_stage, pass }
import ./rules/choices { Choice }
import ./rules/clock { blink, year }
import ./rules/events { Event }
import ./rules/lives { lived, some_choices }
import ./rules/script
import ./words/captions { event_caption }

with test_tabs

const ink = TestColor { r: 34, g: 38, b: 59, a: 255 }
const white = TestColor { r: 255, g: 250, b: 240, a: 255 }
const gold = TestColor { r: 242, g: 185, b: 63, a: 255 }
const grass = TestColor { r: 169, g: 193, b: 108, a: 255 }
const blue = TestColor { r: 60, g: 98, b: 145, a: 255 }
const wood = TestColor { r: 181, g: 116, b: 63, a: 255 }
const red = TestColor { r: 217, g: 72, b: 47, a: 255 }
const pine = TestColor { r: 47, g: 107, b: 90, a: 255 }

// The color at a point of the stage, in the picture's own units.
fn color(tab: BrowserTab, x: F64, y: F64) -> TestColor {
  scale = tab.bounding_box(css("#stage > canvas")).width / width
  tab.color_at(css("#stage > canvas"), x * scale, y * scale)
}

fn show(tab: BrowserTab, moves: Str) {
  tab.store(:local, "story", "\"{moves}\"")
  wait(50ms)
}

test "the stage draws the change that its caption tells of" {
  tab = open_tab("/")
  pass(tab, "0.2 seconds")
  expect color(tab, 40, 80) == gold  // Liv's background.
  pass(tab, "a blink")
  expect color(tab, 352, 196) == red  // The heart.
}

test "a balloon is drawn for a choice, and rubbed out when it's taken back" {
  tab = open_tab("/")
  pass(tab, "0.2 seconds")
  expect color(tab, 140, 318) != white
  tab.click("Find Liv in the crowd")
  wait(50ms)
  expect color(tab, 140, 318) == white
  tab.click("Let it be")
  wait(50ms)
  expect color(tab, 140, 318) != white
}

test "behind a snapshot is the valley as it is on arrival" {
  tab = open_tab("/")

  // The spruce is straight in both, and is felled in year 32 unless someone speaks for it.
  show(tab, "100-reach_for_strap.{20 * year}-speak_for_spruce.{20 * year}")
  expect on_stage(tab).starts_with("A snapshot from 4 years ago. Liv moves back")
  expect color(tab, 369, 292) == pine
  show(tab, "100-reach_for_strap.{20 * year}.{20 * year}")
  expect on_stage(tab).starts_with("A snapshot from 7 years ago. The spruce is so straight")
  expect color(tab, 369, 292) != pine
}

test "a snapshot keeps the season that it was taken in" {
  tab = open_tab("/")
  pass(tab, "10 years")  // It's February, and the wedding was at midsummer.
  expect color(tab, 80, 262) == grass and color(tab, 340, 345) == white
}

test "a summer's event that's reached in winter is laid over the snow" {
  tab = open_tab("/")
  show(tab, "{20 * year}.{10 * year}")
  expect color(tab, 80, 262) == grass and color(tab, 340, 345) == white
}

test "Arvid speaks while he lives, and someone else does after that" {
  tab = open_tab("/")
  show(tab, "{20 * year}.{20 * year}-hum")
  expect color(tab, 37, 298) == blue  // His hat.
  show(tab, "{20 * year}.{20 * year}.{20 * year}-hum")
  expect color(tab, 37, 298) != blue
}

test "each canvas of a finished strip has its own panel" {
  tab = open_tab("/?strip={"100.".repeat(12)}end")
  wait(50ms)
  expect tab.color_at(css(".finished li:nth-child(4) canvas"), 30, 60) == gold
  expect tab.color_at(css(".finished li:nth-child(3) canvas"), 30, 60) != gold
}

// The fewest choices that could be found to bring an event about.
fn way_to(event: Event) -> List<Choice> {
  for seed in 0..500 {
    past = lived(some_choices(seed), event.at).past
    if not past.saw(event) { continue }
    var needed = copy past.chosen
    for choice in past.chosen {
      fewer = needed.filter(other => other != choice)
      if lived(fewer, event.at).past.saw(event) { needed = fewer }
    }

    return needed
  }

  panic("no way to {event.name} was found")
}

fn jump_to(edit story: Story, time: Int) {
  while story.age() < time {
    expect story.jump((time - story.age()).clamp(blink, 20 * year))
  }
}

// A story that makes some choices, and whose latest panel shows an event.
fn story_of(event: Event, choices: [Choice]) -> Story {
  var story = Story()
  for choice in choices {
    // The last choice is left until a single gap can reach the event, to save a panel.
    latest = if choice == choices.last() {
      min(event.at - 20 * year, choice.closes - blink)
    } else {
      0
    }

    jump_to(edit story, max(max(choice.opens, latest), story.age() + blink))
    expect story.choose(choice)
  }

  // The last gap is a blink, unless the event is so far off that it takes all twelve to get there.
  if event.at <= 220 * year { jump_to(edit story, event.at - blink) }
  jump_to(edit story, event.at)
  story
}

test "every event has a picture that can be drawn to the end" {
  set_time_limit(5m)

  tab = open_tab("/")
  for event in Event.all {
    show(tab, script.write(story_of(event, way_to(event))))
    expect on_stage(tab) == event_caption(event)

    // The border is the last thing that's drawn.
    expect color(tab, 478.5, 200) == ink
  }
}

test "Arvid's last look isn't from a ramp that fell down eleven years before" {
  tab = open_tab("/")
  show(
    tab,
    "{20 * year}-mend_ramp.{20 * year}-see_doctor.{20 * year}-climb_again.{5 * year}.{2 * year}",
  )
  expect on_stage(tab) == event_caption(:last_look) and color(tab, 100, 289) == wood
  show(tab, "{20 * year}.{20 * year}-see_doctor.{20 * year}-climb_again.{5 * year}.{2 * year}")
  expect on_stage(tab) == event_caption(:last_look) and color(tab, 100, 289) != wood
}

// The ramp is always at the left of a picture. It's bare wood, or red once it's been rebuilt.
fn shows_a_ramp(tab: BrowserTab) -> Bool {
  for y in [190.0, 289.0] {
    for x in 0..60 {
      if [wood, red].has(color(tab, F64(x), y)) { return true }
    }
  }

  false
}

test "after year 56, a picture of the hill has the ramp standing just if it was mended" {
  set_time_limit(2m)

  tab = open_tab("/")
  for event in Event.all {
    if event.thread is not :flight | :hill { continue }
    if not (Event.ramp_falls.at < event.at < Event.forest.at) { continue }
    for is_mended in [true, false] {
      repairs: List<Choice> = if is_mended { [:mend_ramp] } else { [] }
      show(tab, script.write(story_of(event, repairs + way_to(event))))
      expect on_stage(tab) == event_caption(event)
      expect shows_a_ramp(tab) == is_mended
    }
  }
}
