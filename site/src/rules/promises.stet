// What a reader can count on in any world. The claims are written without the times in choices.stet
// and the causes in plot.stet, so that a slip in those fails the proof.
import ./choices { Choice }
import ./events { Event }
import ./story { Story }
import ./history { is_exception, leading_up_to }
import ./measures { season }
import ./world { World }

// Whether no two of the ways have happened, and one has unless another is still to come.
spec fn ends_one_way(world: World, ways: [Event]) -> Bool {
  spec count = ways.count(way => world.past.saw(way))
  count <= 1 and (count == 1 or any way in ways { world.now < way.at })
}

pub proof fn the_strap_resolves(world: World) {
  claim ends_one_way(world, [:strap_holds, :strap_gives])
}

pub proof fn the_flight_resolves(world: World) {
  claim ends_one_way(world, [:lands, :sets_the_record, :tumbles, :crashes])

  recall(world, :strap_holds)
  recall(world, :strap_gives)
  recall(world, :lands)
  recall(world, :sets_the_record)
  recall(world, :tumbles)
  recall(world, :crashes)
}

pub proof fn the_courtship_resolves(world: World) {
  claim ends_one_way(world, [:marries_the_dentist, :marriage_deepens, :quiet_table, :liv_leaves])
  claim ends_one_way(world, [:wedding, :marries_the_dentist])

  recall(world, :quiet_table)
  recall(world, :liv_leaves)
  recall(world, :marries_the_dentist)
}

pub proof fn the_spruce_resolves(world: World) {
  claim ends_one_way(world, [:spruce_felled, :spruce_spared, :spruce_too_crooked])

  recall(world, :spruce_felled)
  recall(world, :spruce_too_crooked)
}

pub proof fn the_life_resolves(world: World) {
  claim ends_one_way(world, [:heart_stops, :dies_old])
}

// Brings the cause of one event into a proof.
proof fn recall(world: World, event: Event) {
  require not is_exception(event)

  spec earlier = leading_up_to(world.past, event)
  claim world.past.saw(event) == (event.at <= world.now and earlier.leads_to(event))
  claim earlier.chosen == world.past.chosen
  claim every other: Event {
    earlier.saw(other) == (world.past.saw(other) and Int(other) < Int(event))
  }
}

fn is_made_in_the_air(choice: Choice) -> Bool {
  choice is :reach_for_strap | :grin | :find_liv | :taste_snow | :lean | :memorize_view | :shout
    | :steer_wide
}

fn is_made_after_his_death(choice: Choice) -> Bool {
  choice is :leave_coffee | :tell_story | :scatter_cones | :dig | :save_plank | :pack_snow
}

pub proof fn a_choice_suits_its_moment(world: World, choice: Choice) {
  require world.offers(choice)

  // These name the events, so that they don't rest on what plot.stet calls airborne and alive.
  spec is_down = any way in [Event.lands, :sets_the_record, :tumbles, :crashes] {
    world.past.saw(way)
  }

  spec is_dead = world.past.saw(:heart_stops) or world.past.saw(:dies_old)
  claim world.past.is_airborne() != is_down and world.past.is_alive() != is_dead
  claim if choice != :hum { world.past.is_airborne() == is_made_in_the_air(choice) }
  claim if choice != :hum { world.past.is_alive() != is_made_after_his_death(choice) }
  claim if choice == :grin { not world.past.saw(:flashbulb) }

  the_flight_resolves(world)
}

pub proof fn every_panel_after_the_first_has_a_choice(story: Story, index: Int) {
  require 0 < index < story.panels.size
  claim story.panels[index].world.choices().size > 0
}

// `moment_shown` is the world that a panel's picture is drawn from.
pub proof fn only_a_snapshot_is_out_of_season(story: Story, index: Int) {
  require 0 <= index < story.panels.size and not story.panels[index].is_late()
  claim if story.moment_shown(index) returns moment {
    season(moment) == season(story.panels[index].world)
  }
}
