// Everything that can happen, in order of time. plot.stet says which of these do happen.
import ./clock { day, hour, minute, second, year }

// The things that are under way, each at a speed of its own.
pub table Thread | label: Str {
  flight         | "Flight"
  strap          | "Strap"
  courtship      | "Liv"
  life           | "Arvid"
  hill           | "Hill"
  spruce         | "Spruce"
}

// An event's weight is how consequential it is, from 10 for a trifle to 100 for a death.
pub table Event        | thread: Thread | at: Int                | weight: Int {
  // The flight.
  takeoff              | :flight        | 0                      | 30
  strap_slips          | :strap         | 100                    | 18
  liv_looks_up         | :courtship     | 200                    | 19
  heart_beats          | :life          | 300                    | 10
  crow_leaves          | :spruce        | 400                    | 13
  flashbulb            | :hill          | 500                    | 14
  strap_caught         | :strap         | 600                    | 20
  strap_frays          | :strap         | 600                    | 20
  snowflake_lands      | :life          | 700                    | 11
  snowflake_tasted     | :life          | 700                    | 15
  cup_overflows        | :courtship     | 800                    | 16
  hush                 | :hill          | 900                    | 12
  apex                 | :flight        | second                 | 21
  sees_the_road        | :life          | 1100                   | 17
  eyes_meet            | :courtship     | 1200                   | 27
  liv_looks_down       | :courtship     | 1200                   | 16
  rides_the_gust       | :flight        | 1600                   | 28
  gust_passes          | :flight        | 1600                   | 22
  strap_holds          | :strap         | 2200                   | 26
  strap_gives          | :strap         | 2200                   | 35
  echo                 | :hill          | 3 * second             | 23
  lands                | :flight        | 3500                   | 45
  tumbles              | :flight        | 3500                   | 46
  crashes              | :flight        | 3500                   | 55
  spruce_snaps         | :spruce        | 3700                   | 30
  sets_the_record      | :flight        | 4 * second             | 55

  // The rest of that day, which is in the middle of February.
  crowd_roars          | :hill          | 10 * second            | 32
  liv_runs             | :courtship     | 10 * second            | 33
  judges_mark          | :flight        | minute                 | 24
  sits_up              | :life          | minute                 | 24
  buckle_found         | :strap         | 15 * minute            | 29
  crow_takes_buckle    | :strap         | 15 * minute            | 29
  podium               | :flight        | 30 * minute            | 40
  comes_last           | :flight        | 30 * minute            | 34
  stretcher            | :flight        | 30 * minute            | 40
  strap_on_a_nail      | :strap         | 3 * hour               | 19
  dance                | :courtship     | 6 * hour               | 50
  bedside_dance        | :courtship     | 6 * hour               | 50
  dentist_dances       | :courtship     | 6 * hour               | 38
  northern_lights      | :courtship     | 11 * hour              | 51
  lies_awake           | :life          | 11 * hour              | 21

  // That year.
  front_page           | :hill          | day                    | 34
  back_page            | :hill          | day                    | 20
  farewell             | :courtship     | 7 * day                | 48
  train_leaves         | :courtship     | 7 * day                | 44
  team_writes          | :flight        | 30 * day               | 47
  thaw                 | :hill          | 60 * day               | 25
  new_shoots           | :spruce        | 90 * day               | 26
  spruce_heals         | :spruce        | 90 * day               | 37
  spruce_forks         | :spruce        | 90 * day               | 37
  letter_answered      | :courtship     | 120 * day              | 42
  letter_unsent        | :courtship     | 120 * day              | 36
  walks_again          | :life          | 200 * day              | 43
  limps                | :life          | 200 * day              | 49
  joins_the_team       | :flight        | 300 * day              | 56
  sawmill              | :life          | 300 * day              | 41

  // A life.
  liv_returns          | :courtship     | year + 100 * day       | 62
  liv_stays_south      | :courtship     | year + 100 * day       | 58
  engaged              | :courtship     | 3 * year               | 69
  liv_proposes         | :courtship     | 3 * year               | 69
  never_asks           | :courtship     | 3 * year               | 59
  wedding              | :courtship     | 3 * year + 130 * day   | 80
  marries_the_dentist  | :courtship     | 3 * year + 130 * day   | 70
  champion             | :flight        | 4 * year               | 75
  comes_ninth          | :flight        | 4 * year               | 50
  spruce_outgrows_him  | :spruce        | 4 * year + 230 * day   | 26
  tove_is_born         | :life          | 6 * year + 90 * day    | 82
  birth_notice         | :courtship     | 6 * year + 90 * day    | 46
  strap_holds_the_gate | :strap         | 9 * year + 130 * day   | 22
  buckle_in_the_nest   | :strap         | 9 * year + 130 * day   | 22
  floodlights          | :hill          | 10 * year              | 37
  dog_stays            | :life          | 11 * year + 230 * day  | 44
  tove_tries           | :flight        | 13 * year              | 52
  first_cones          | :spruce        | 15 * year + 230 * day  | 27
  marriage_deepens     | :courtship     | 17 * year + 230 * day  | 60
  quiet_table          | :courtship     | 17 * year + 230 * day  | 53
  liv_leaves           | :courtship     | 17 * year + 230 * day  | 83
  gray_hair            | :life          | 19 * year              | 29
  tove_flies           | :flight        | 24 * year              | 72
  tove_falls           | :strap         | 24 * year              | 66
  tove_quits           | :flight        | 24 * year              | 51
  hill_rebuilt         | :hill          | 28 * year + 130 * day  | 57
  hill_closes          | :hill          | 28 * year + 130 * day  | 59
  spruce_felled        | :spruce        | 32 * year + 300 * day  | 64
  spruce_spared        | :spruce        | 32 * year + 300 * day  | 54
  spruce_too_crooked   | :spruce        | 32 * year + 300 * day  | 54
  liv_comes_home       | :courtship     | 36 * year + 100 * day  | 63
  grandchild           | :life          | 38 * year + 130 * day  | 61
  late_love            | :courtship     | 43 * year + 130 * day  | 81
  nod_in_the_street    | :courtship     | 43 * year + 130 * day  | 55
  retires              | :life          | 45 * year + 230 * day  | 39
  seedling_rises       | :spruce        | 46 * year + 100 * day  | 45
  stump_mosses         | :spruce        | 46 * year + 100 * day  | 31
  paints_the_view      | :life          | 47 * year + 130 * day  | 48
  heart_mended         | :life          | 50 * year              | 74
  heart_stops          | :life          | 50 * year              | 100
  golden_wedding       | :courtship     | 53 * year + 130 * day  | 76
  ramp_falls           | :hill          | 56 * year              | 52
  liv_dies             | :courtship     | 61 * year + 230 * day  | 90
  last_look            | :flight        | 67 * year              | 65
  dies_old             | :life          | 68 * year              | 100

  // What comes after.
  spruce_towers        | :spruce        | 75 * year + 130 * day  | 40
  snow_fails           | :hill          | 85 * year              | 68
  coffee_custom        | :courtship     | 92 * year + 230 * day  | 46
  stone_mosses         | :life          | 92 * year + 230 * day  | 35
  legend               | :life          | 105 * year             | 60
  forgotten            | :life          | 105 * year             | 58
  buckle_in_a_museum   | :strap         | 115 * year             | 43
  forest               | :hill          | 125 * year + 130 * day | 62
  meadow               | :hill          | 125 * year + 130 * day | 56
  spruce_falls         | :spruce        | 150 * year + 230 * day | 77
  storm_passes         | :hill          | 150 * year + 230 * day | 40
  buckle_unearthed     | :strap         | 165 * year + 130 * day | 59
  buckle_rusts         | :strap         | 165 * year + 130 * day | 30
  fiddle               | :spruce        | 172 * year + 130 * day | 67
  nurse_log            | :spruce        | 172 * year + 130 * day | 50
  swallows             | :hill          | 178 * year + 100 * day | 23
  lynx                 | :hill          | 185 * year + 230 * day | 42
  waltz_returns        | :life          | 195 * year + 130 * day | 69
  snow_returns         | :hill          | 205 * year             | 71
  child_flies          | :flight        | 231 * year             | 85
  unmarked_snow        | :flight        | 231 * year             | 47
}
