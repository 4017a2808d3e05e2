import ./clock { minute, second }
import ./lives { lived }

expect meters_flown(World().after(1500)) == 30
expect meters_flown(World().after(minute)) == 70
expect meters_flown(lived([:reach_for_strap, :lean], 3900)) == 78
expect meters_flown(lived([:reach_for_strap, :lean], year)) == 80

expect heartbeats(World().after(299)) == 0 and heartbeats(World().after(300)) == 1
expect heartbeats(World().after(minute)) == 75
expect heartbeats(World().after(200 * year)) == 1_971_000_000

expect spruce_nanometers(World().after(second)) == 1_000_000_010
expect spruce_nanometers(World().after(10 * year)) == 750_000_000 + 3_153_600_000
expect spruce_nanometers(lived([:steer_wide], 40 * year)) == 0
expect spruce_nanometers(lived([:steer_wide, :plant_cone], 46 * year + 100 * day)) == 315_360_000

expect light(World().after(3 * hour)) == :dusk and light(World().after(17 * hour)) == :day
expect season(World().after(year + 130 * day)) == :summer

test "each season and each light comes round once, in its turn" {
  seasons = List.filled_by(365, days => season(World().after(days * day)))
  expect seasons
    == List.filled(60, Season.winter)
      + List.filled(60, Season.spring)
      + List.filled(90, Season.summer)
      + List.filled(70, Season.autumn)
      + List.filled(85, Season.winter)

  // From two in the afternoon.
  lights = List.filled_by(24, hours => light(World().after(hours * hour)))
  expect lights
    == List.filled(3, Light.day)
      + List.filled(2, Light.dusk)
      + List.filled(12, Light.night)
      + List.filled(7, Light.day)
}

expect arvids_age(World().after(year - 1)) == 22

expect spell_length(1) == "1 nanometer"
expect spell_length(36_000) == "36 microns"
expect spell_length(315_360_000) == "31.5 centimeters"
expect spell_length(6_307_200_000) == "6.3 meters"
