import ./choices { Choice }
import ./clock { year }
import ./events { Event }
import ./lives { lived, some_choices }

fn whole(choices: [Choice]) -> Past { lived(choices, 240 * year).past }

// The things that each end in just one way, whether or not anyone attends to them.
const outcomes: List<List<Event>> = [
  [:strap_holds, :strap_gives],
  [:lands, :sets_the_record, :tumbles, :crashes],
  [:podium, :comes_last, :stretcher],
  [:strap_on_a_nail, :buckle_found, :crow_takes_buckle],
  [:dance, :bedside_dance, :dentist_dances],
  [:new_shoots, :spruce_heals, :spruce_forks],
  [:sawmill, :champion, :comes_ninth],
  [:liv_stays_south, :engaged, :liv_proposes, :never_asks],
  [:marries_the_dentist, :marriage_deepens, :quiet_table, :liv_leaves],
  [:tove_flies, :tove_falls, :tove_quits],
  [:hill_rebuilt, :hill_closes],
  [:spruce_spared, :spruce_too_crooked, :seedling_rises, :stump_mosses],
  [:heart_stops, :dies_old],
  [:buckle_in_a_museum, :buckle_unearthed, :buckle_rusts],
  [:storm_passes, :fiddle, :nurse_log],
]

test "everything resolves, and in just one way" (seed: u16) {
  past = whole(some_choices(seed))
  for ways in outcomes { expect ways.count(way => past.saw(way)) == 1 }
}

test "the dead stay dead, and a felled spruce stays down" (seed: u16) {
  past = whole(some_choices(seed))
  if past.saw(:heart_stops) {
    expect not past.saw(:golden_wedding) and not past.saw(:last_look)
    expect not past.chose(:climb_again)
  }

  if past.saw(:stump_mosses) {
    expect not past.saw(:spruce_towers) and not past.saw(:spruce_falls)
  }

  if past.saw(:liv_leaves) { expect not past.saw(:golden_wedding) }
}

test "something happens in each of twelve gaps of twenty years" (seed: u16) {
  happened = whole(some_choices(seed)).happened
  for gap in 0..12 {
    expect happened.any(event => gap * 20 * year < event.at <= (gap + 1) * 20 * year)
  }
}

test "every event can happen, and every choice can make a difference" {
  var unseen = Set.of(Event.all), idle = Set.of(Choice.all)
  for seed in 0..200 {
    past = whole(some_choices(seed))
    for event in past.happened { _ = unseen.swap_remove(event) }
    for choice in past.chosen {
      if not idle.has(choice) { continue }
      without = whole(past.chosen.filter(other => other != choice))
      if without.happened != past.happened { _ = idle.swap_remove(choice) }
    }
  }

  expect unseen == Set<Event>()
  expect idle == Set<Choice>()
}

// What a reader who makes a choice is hoping for.
table hopes(choice: Choice) -> List<Event> {
  :reach_for_strap  => [:strap_holds]
  :grin             => [:front_page]
  :talk_to_reporter => [:front_page]
  :find_liv         => [:eyes_meet]
  :taste_snow       => [:snowflake_tasted]
  :lean             => [:rides_the_gust]
  :memorize_view    => [:paints_the_view]
  :shout            => [:echo]
  :steer_wide       => [:tumbles]
  :find_buckle      => [:buckle_found]
  :splint_spruce    => [:spruce_heals]
  :ask_to_dance     => [:dance, :bedside_dance]
  :long_way_home    => [:northern_lights]
  :see_her_off      => [:farewell]
  :bend_the_knee    => [:walks_again]
  :post_letter      => [:letter_answered]
  :sign             => [:joins_the_team]
  :train_late       => [:champion]
  :propose          => [:engaged]
  :feed_stray       => [:dog_stays]
  :listen           => [:marriage_deepens]
  :coach_tove       => [:tove_flies, :tove_falls]
  :check_straps     => [:tove_flies]
  :mend_ramp        => [:hill_rebuilt]
  :speak_for_spruce => [:spruce_spared]
  :plant_cone       => [:seedling_rises]
  :knock            => [:late_love]
  :see_doctor       => [:dies_old]
  :climb_again      => [:last_look]
  :leave_coffee     => [:coffee_custom]
  :tell_story       => [:legend]
  :scatter_cones    => [:forest]
  :dig              => [:buckle_unearthed]
  :save_plank       => [:fiddle]
  :pack_snow        => [:child_flies]
  :hum              => [:waltz_returns]
}

test "a choice brings what it's made for, which never comes without it" (seed: u16) {
  past = whole(some_choices(seed))
  for choice in Choice.all {
    is_sought = past.chosen.any(made => hopes(made) == hopes(choice))
    expect hopes(choice).any(event => past.saw(event)) == is_sought
  }
}

test "left alone, he falls, limps, loses Liv and dies at 72, but the spruce is safe" {
  past = whole([])
  expect past.saw(:crashes) and past.saw(:limps) and past.saw(:marries_the_dentist)
  expect past.saw(:heart_stops) and past.saw(:spruce_too_crooked)
}

test "Liv comes back for two fond memories, and does the asking herself for four" {
  expect whole([:find_liv]).saw(:liv_stays_south)
  expect whole([:find_liv, :post_letter]).saw(:never_asks)
  expect whole([:find_liv, :post_letter, :propose]).saw(:wedding)
  expect whole([:find_liv, :post_letter, :see_her_off]).saw(:never_asks)
  expect whole([:find_liv, :post_letter, :see_her_off, :ask_to_dance]).saw(:liv_proposes)
}

test "a life on tour costs him the marriage, unless he listens" {
  touring: List<Choice> = [:reach_for_strap, :lean, :sign, :find_liv, :post_letter, :propose]
  expect whole(touring).saw(:liv_leaves)
  expect whole(touring + [:listen]).saw(:marriage_deepens)
}

test "no two things happen at once, so each can have a panel to itself" (seed: u16) {
  happened = whole(some_choices(seed)).happened
  for i in 1..happened.size { expect happened[i - 1].at < happened[i].at }
}
