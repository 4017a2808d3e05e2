import ../rules/choices { Choice }
import ../rules/clock { Gap, blink, hour }
import ../rules/events { Event }
import ../rules/lives { lived, some_choices }

fn told(moves: [(Gap, Choice?)]) -> Story {
  var story = Story()
  for (gap, choice) in moves {
    if not story.jump(gap) or not story.choose(choice) { panic("that move isn't allowed") }
  }

  story
}

fn title_after(count: Int, gap: Gap) -> Text { title(told(List.filled(count, (gap, none)))) }

expect title_after(12, blink) == "About One Second"
expect title_after(12, 2 * blink) == "Still in the Air"
expect title_after(12, second) == "The Fall"
expect title_after(12, hour) == "One Sunday in February"
expect title_after(12, day) == "What Came of It"
expect title_after(12, year) == "The Years Go By"
expect title_after(12, 3 * year) == "Most of a Life"
expect title_after(12, 5 * year) == "A Whole Life"
expect title_after(12, 20 * year) == "The Long Way Down"

test "the epilogue of a single second" {
  expect epilogue(told([(2 * blink, :find_liv), (second, none)])) == [
    "Arvid is still in the air, 24 meters out.",
    "Liv knows that he looked.",
    "The spruce has grown 12 nanometers.",
    "You made 1 choice, and let 2 chances go by.",
  ]
}

test "the epilogue of a life that was attended to" {
  story = told([
    (2 * blink, :find_liv),
    (5 * blink, :lean),
    (blink, :reach_for_strap),
    (minute, :ask_to_dance),
    (2 * year, :propose),
    (20 * year, :speak_for_spruce),
    (20 * year, :see_doctor),
    (20 * year, none),
  ])
  expect epilogue(story)[..3] == [
    "Arvid landed at 80 meters. He is 84.",
    "Liv married him, and stayed.",
    "The spruce is 20.5 meters tall.",
  ]
}

test "the epilogue of a life that wasn't" {
  expect epilogue(told([(20 * year, none), (20 * year, none), (20 * year, none)]))[..3] == [
    "Arvid fell at 70 meters, and lived to be 72.",
    "Liv married the dentist.",
    "The spruce is 19.6 meters tall.",
  ]
}

expect title(told([(blink, :reach_for_strap), (5 * second, none)])) == "The Jump"

test "a marriage gives the strip its title, for as long as it lasts" {
  courted: List<(Gap, Choice?)> = [
    (2 * blink, :find_liv),
    (30 * day, :post_letter),
    (2 * year, :propose),
  ]
  expect title(told(courted + [(year, none)])) == "The Years Go By"
  expect title(told(courted + [(2 * year, none)])) == "Arvid and Liv"
}

test "the line about Liv follows the courtship" {
  fond: List<Choice> = [:find_liv, :post_letter]
  touring: List<Choice> = fond + [:reach_for_strap, :lean, :sign, :propose]
  lives: List<(List<Choice>, Int, Str)> = [
    ([], day, "Liv has no idea."),
    ([:ask_to_dance], day, "Liv has the waltz on her mind."),
    ([:ask_to_dance, :steer_wide], day, "Liv has the waltz on her mind."),
    ([:see_her_off], year, "Liv is in the south."),
    (fond, 2 * year, "Liv is back, and waiting."),
    (fond, 3 * year, "Liv is in the south."),
    (fond + [:propose], 3 * year, "Liv and he are engaged."),
    (fond + [:see_her_off, :ask_to_dance], 3 * year, "Liv and he are engaged."),
    (touring, 17 * year, "Liv married him, and stayed."),
    (touring, 18 * year, "Liv married him, and left."),
    (touring + [:knock], 44 * year, "Liv was worth the wait."),
    ([:knock], 44 * year, "Liv was worth the wait."),
  ]
  for (choices, age, line) in lives { expect of_liv(lived(choices, age).past) == line }
}

expect of_arvid(lived([:see_doctor], 68 * year - 1)) == "Arvid fell at 70 meters. He is 89."
expect of_arvid(lived([:see_doctor], 68 * year)) == "Arvid fell at 70 meters, and lived to be 90."

expect of_the_spruce(lived([], minute)) == "The spruce has lost its top."
expect of_the_spruce(lived([:steer_wide], 40 * year)) == "The spruce is a stump."
expect of_the_spruce(lived([], 160 * year)) == "The spruce outlived them all."

expect of_the_spruce(lived([:steer_wide, :plant_cone], 55 * year + 100 * day))
  == "The spruce's child is 3.1 meters tall."

test "the tally counts the chances of every gap, and not one that a choice closed off" {
  // Of the eight in the air he takes one, and with his strap on there's no need to steer.
  story = told([(blink, :reach_for_strap), (second, none), (2 * second, none), (second, :hum)])
  expect tally(story) == "You made 2 choices, and let 6 chances go by."
}

test "a spruce that was felled didn't outlive them all" {
  expect of_the_spruce(lived([:steer_wide, :plant_cone], 160 * year))
    == "The spruce's child outlived them all."
}

test "a spruce that has mended no longer lacks its top" {
  expect of_the_spruce(lived([:splint_spruce], 100 * day)) == "The spruce is 83.6 centimeters tall."
  expect of_the_spruce(lived([], 100 * day)) == "The spruce is 83.6 centimeters tall."
}

// What a reader would take each line to mean.
fn is_true(line: Str, past: Past) -> Bool {
  are_both_dead = not past.is_alive() and past.saw(:liv_dies)
  has_left = past.saw(:farewell) or past.saw(:train_leaves)
  match line {
    "Liv has no idea." => not past.saw(:eyes_meet) and not past.saw(:dance) and not has_left
    "Liv knows that he looked." => past.saw(:eyes_meet)
    "Liv has the waltz on her mind." => past.saw(:dance) or past.saw(:bedside_dance)
    "Liv is in the south." => has_left and (past.saw(:never_asks) or not past.saw(:liv_returns))
    "Liv is back, and waiting." => past.saw(:liv_returns)
      and [Event.engaged, :liv_proposes, :never_asks].all(event => not past.saw(event))
    "Liv and he are engaged." =>
      (past.saw(:engaged) or past.saw(:liv_proposes)) and not past.saw(:wedding)
    "Liv married the dentist." => past.saw(:marries_the_dentist)
    "Liv married him, and stayed." => past.saw(:wedding) and not past.saw(:liv_leaves)
    "Liv married him, and left." => past.saw(:liv_leaves)
    "Liv was worth the wait." => past.saw(:late_love)
    "The spruce has lost its top." =>
      past.saw(:spruce_snaps) and not past.saw(:spruce_heals) and not past.saw(:spruce_forks)
    "The spruce is a stump." => past.saw(:spruce_felled)
    "The spruce outlived them all." => are_both_dead and not past.saw(:spruce_felled)
    "The spruce's child outlived them all." => are_both_dead and past.saw(:seedling_rises)
    _ if line.starts_with("The spruce's child is ") =>
      past.saw(:seedling_rises) and not past.saw(:spruce_falls)
    _ if line.starts_with("The spruce is ") or line.starts_with("The spruce has grown ") => {
      not past.saw(:spruce_felled) and not past.saw(:spruce_falls)
    }
    _ if line.starts_with("Arvid is still in the air") => past.is_airborne()
    _ if line.starts_with("Arvid fell") or line.starts_with("Arvid landed") => {
      line.contains("fell") == past.has_fallen() and line.contains("He is") == past.is_alive()
    }
    else => panic("nothing says what \"{line}\" means")
  }
}

test "wherever a life is broken off, the epilogue is true of it" (seed: u16) {
  choices = some_choices(seed)
  for event in Event.all {
    world = lived(choices, event.at)
    for line in [of_arvid(world), of_liv(world.past), of_the_spruce(world)] {
      expect is_true(line, world.past)
    }
  }
}
