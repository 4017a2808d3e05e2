// Helpers for the tests that need a world with a past.
import random
import ./choices { Choice }
import ./world { World }

// Makes each choice as soon as it's offered, if it ever is, and waits until `end`.
pub fn lived(choices: [Choice], end: Int) -> World {
  var world = World()
  for moment in Choice.all.map(choice => choice.opens).sorted() {
    if moment > end { break }
    world = world.after(moment - world.now)
    for choice in choices {
      if world.offers(choice) and not world.past.chose(choice) { world = world.choosing(choice) }
    }
  }

  world.after(end - world.now)
}

// About half of all the choices.
pub fn some_choices(seed: Int) -> List<Choice> {
  var dice = random.new(seed), choices = List<Choice>()
  for choice in Choice.all {
    if dice.below(2) == 0 { choices.push(choice) }
  }

  choices
}
