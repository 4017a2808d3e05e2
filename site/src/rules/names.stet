// What an event is called before it has happened. These are among the rules because an aim keeps to
// its moment by name, when a choice changes how that moment goes.
import ./events { Event }

// A name mustn't tell which way things will go.
pub proof fn outcomes_share_a_name(one: Event, other: Event) {
  require one.thread == other.thread and one.at == other.at
  claim event_name(one) == event_name(other)
}

pub table event_name(event: Event) -> Str {
  // The flight.
  :takeoff                                      => "The takeoff"
  :strap_slips                                  => "A boot strap"
  :liv_looks_up                                 => "Someone by the fence"
  :heart_beats                                  => "A heartbeat"
  :crow_leaves                                  => "A crow"
  :flashbulb                                    => "The photographer"
  :strap_caught or :strap_frays                 => "The strap again"
  :snowflake_lands or :snowflake_tasted         => "A snowflake"
  :cup_overflows                                => "A cup of coffee"
  :hush                                         => "The crowd"
  :apex                                         => "The top of the arc"
  :sees_the_road                                => "The view"
  :eyes_meet or :liv_looks_down                 => "A glance"
  :rides_the_gust or :gust_passes               => "A gust"
  :strap_holds or :strap_gives                  => "The strap's big moment"
  :echo                                         => "The mountain"
  :lands or :tumbles or :crashes or :sets_the_record => "The landing"
  :spruce_snaps                                 => "The little spruce"

  // The rest of that day.
  :crowd_roars                                  => "Four hundred people"
  :liv_runs                                     => "Liv at the fence"
  :judges_mark                                  => "The judges"
  :sits_up                                      => "Taking stock"
  :buckle_found or :crow_takes_buckle           => "A glint in the snow"
  :podium or :comes_last or :stretcher          => "The end of the contest"
  :strap_on_a_nail                              => "Home with the strap"
  :dance or :bedside_dance or :dentist_dances   => "The dance"
  :northern_lights or :lies_awake               => "One in the morning"

  // That year.
  :front_page or :back_page                     => "The morning paper"
  :farewell or :train_leaves                    => "The station"
  :team_writes                                  => "An envelope"
  :thaw                                         => "A change in the weather"
  :new_shoots or :spruce_heals or :spruce_forks => "The spruce in spring"
  :letter_answered or :letter_unsent            => "A letter"
  :walks_again or :limps                        => "The leg"
  :joins_the_team or :sawmill                   => "A career"

  // A life.
  :liv_returns or :liv_stays_south              => "News of Liv"
  :engaged or :liv_proposes or :never_asks      => "The question"
  :wedding or :marries_the_dentist              => "A wedding"
  :champion or :comes_ninth                     => "The championship"
  :spruce_outgrows_him                          => "Back to back"
  :tove_is_born or :birth_notice                => "A birth"
  :strap_holds_the_gate or :buckle_in_the_nest  => "An old piece of kit"
  :floodlights                                  => "A winter evening"
  :dog_stays                                    => "The stray"
  :tove_tries                                   => "A woodpile"
  :first_cones                                  => "The spruce comes of age"
  :marriage_deepens or :quiet_table or :liv_leaves => "The kitchen table"
  :gray_hair                                    => "The mirror"
  :tove_flies or :tove_falls or :tove_quits     => "Tove's turn"
  :hill_rebuilt or :hill_closes                 => "The fate of the ramp"
  :spruce_felled or :spruce_spared or :spruce_too_crooked => "Men with a saw"
  :liv_comes_home                               => "Eleven boxes"
  :grandchild                                   => "A small visitor"
  :late_love or :nod_in_the_street              => "Old acquaintance"
  :retires                                      => "A bench"
  :seedling_rises or :stump_mosses              => "The stump"
  :paints_the_view                              => "An easel"
  :heart_mended or :heart_stops                 => "Arvid's heart"
  :golden_wedding                               => "An anniversary"
  :ramp_falls                                   => "The old ramp"
  :liv_dies                                     => "Liv's autumn"
  :last_look                                    => "All those steps"
  :dies_old                                     => "An afternoon nap"

  // What comes after.
  :spruce_towers                                => "A landmark"
  :snow_fails                                   => "A strange February"
  :coffee_custom or :stone_mosses               => "The churchyard"
  :legend or :forgotten                         => "The story of the jump"
  :buckle_in_a_museum                           => "A glass case"
  :forest or :meadow                            => "The old slope"
  :spruce_falls or :storm_passes                => "A storm"
  :buckle_unearthed or :buckle_rusts            => "Under the grass"
  :fiddle or :nurse_log                         => "The spruce's wood"
  :swallows                                     => "Something in the sky"
  :lynx                                         => "Tracks"
  :waltz_returns                                => "A tune"
  :snow_returns                                 => "A cold morning"
  :child_flies or :unmarked_snow                => "Another Sunday"
}
