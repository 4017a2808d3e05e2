import ../rules/choices { Choice }
import ../rules/clock { Gap, blink, hour }

fn told(moves: [(Gap, Choice?)]) -> Story {
  var story = Story()
  for (gap, choice) in moves {
    if not story.jump(gap) or not story.choose(choice) { panic("that move isn't allowed") }
  }

  story
}

fn title_after(count: Int, gap: Gap) -> Text { title(told(List.filled(count, (gap, none)))) }

expect title_after(12, blink) == "About One Second"
expect title_after(12, 2 * blink) == "Still in the Air"
expect title_after(12, second) == "The Fall"
expect title_after(12, hour) == "One Sunday in February"
expect title_after(12, day) == "What Came of It"
expect title_after(12, year) == "The Years Go By"
expect title_after(12, 3 * year) == "Most of a Life"
expect title_after(12, 5 * year) == "A Whole Life"
expect title_after(12, 20 * year) == "The Long Way Down"

test "the epilogue of a single second" {
  expect epilogue(told([(2 * blink, :find_liv), (second, none)])) == [
    "Arvid is still in the air, 24 meters out.",
    "Liv knows that he looked.",
    "The spruce has grown 12 nanometers.",
    "You made 1 choice, and let 2 chances go by.",
  ]
}

test "the epilogue of a life that was attended to" {
  story = told([
    (2 * blink, :find_liv),
    (5 * blink, :lean),
    (blink, :reach_for_strap),
    (minute, :ask_to_dance),
    (2 * year, :propose),
    (20 * year, :speak_for_spruce),
    (20 * year, :see_doctor),
    (20 * year, none),
  ])
  expect epilogue(story)[..3] == [
    "Arvid landed at 80 meters. He is 84.",
    "Liv married him, and stayed.",
    "The spruce is 20.5 meters tall.",
  ]
}

test "the epilogue of a life that wasn't" {
  expect epilogue(told([(20 * year, none), (20 * year, none), (20 * year, none)]))[..3] == [
    "Arvid fell at 70 meters, and lived to be 72.",
    "Liv married the dentist.",
    "The spruce is 19.6 meters tall.",
  ]
}
