// The title of a finished strip, and where it leaves everyone.
import ../rules/clock { day, minute, second, year }
import ../rules/forecast { lapsed }
import ../rules/measures { arvids_age, meters_flown, spell_length, spruce_nanometers }
import ../rules/plot { Past }
import ../rules/story { Story }
import ../rules/world { World }

pub fn title(story: Story) -> Str {
  (age, past) = (story.age(), story.latest().world.past)
  if age < 1500 { return "About One Second" }
  if past.is_airborne() { return "Still in the Air" }
  if age < minute {
    return if past.has_fallen() { "The Fall" } else { "The Jump" }
  }

  if age < day { return "One Sunday in February" }
  if age < 3 * year { return "What Came of It" }
  if age < 30 * year {
    return if past.is_with_liv() { "Arvid and Liv" } else { "The Years Go By" }
  }

  if past.is_alive() { return "Most of a Life" }
  if age < 100 * year { "A Whole Life" } else { "The Long Way Down" }
}

pub fn epilogue(story: Story) -> List<Text> {
  world = story.latest().world
  [of_arvid(world), of_liv(world.past), of_the_spruce(world), tally(story)]
}

fn of_arvid(world: World) -> Text {
  past = world.past
  if past.is_airborne() {
    return "Arvid is still in the air, {meters_flown(world)} meters out."
  }

  jump = "Arvid {if past.has_fallen() { "fell" } else { "landed" }} at {meters_flown(world)} meters"
  if past.is_alive() { return "{jump}. He is {arvids_age(world)}." }
  "{jump}, and lived to be {if past.saw(:heart_stops) { 72 } else { 90 }}."
}

fn of_liv(past: Past) -> Text {
  if past.saw(:late_love) { return "Liv was worth the wait." }
  if past.saw(:liv_leaves) { return "Liv married him, and left." }
  if past.saw(:wedding) { return "Liv married him, and stayed." }
  if past.saw(:marries_the_dentist) { return "Liv married the dentist." }
  if past.saw(:engaged) or past.saw(:liv_proposes) { return "Liv and he are engaged." }
  if past.saw(:liv_returns) and not past.saw(:never_asks) { return "Liv is back, and waiting." }
  if past.saw(:farewell) or past.saw(:train_leaves) { return "Liv is in the south." }
  if past.saw(:dance) or past.saw(:bedside_dance) { return "Liv has the waltz on her mind." }
  if past.saw(:eyes_meet) { "Liv knows that he looked." } else { "Liv has no idea." }
}

fn of_the_spruce(world: World) -> Text {
  (height, past) = (spruce_nanometers(world), world.past)
  tree = if past.saw(:seedling_rises) { "The spruce's child" } else { "The spruce" }
  if past.saw(:spruce_falls) { return "{tree} outlived them all." }
  if height == 0 { return "The spruce is a stump." }
  if world.now >= year or past.saw(:spruce_heals) or past.saw(:spruce_forks) {
    return "{tree} is {spell_length(height)} tall."
  }

  if past.saw(:spruce_snaps) { return "The spruce has lost its top." }
  "The spruce has grown {spell_length(height - spruce_nanometers(World()))}."
}

fn tally(story: Story) -> Text {
  var lost = 0
  for index in 1..story.panels.size {
    lost += lapsed(story.panels[index - 1].departure(), story.panels[index].gap).size
  }

  made = story.panels.count(panel => panel.choice is not none)
  "You made {made.with_noun("choice", "choices")}, and let {lost.with_noun("chance", "chances")} go by."
}
