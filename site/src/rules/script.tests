import ./clock { day, gaps, hour, minute, second, year }
import ./events { Event }

expect write(Story()) == "" and replay("") == Story()
expect replay("100-grin.5000")?.age() == 5100
expect replay("100.".repeat(12) + "end")?.is_finished == true

test "a script that breaks a rule is refused" {
  script = each(
    "0",
    "99",
    "-100",
    "630720000001",
    "100-lean",
    "100-fly",
    "100-grin.100-grin",
    "100..100",
    "end",
    "100.end",
    "hello",
  )
  expect replay(script) is none
}

expect replay("100.".repeat(12) + "100") is none
expect replay("100.".repeat(12) + "end.100") is none

test "any story reads back as itself" (picks: List<(u8, u8)>, is_finished: Bool) {
  var story = Story()
  for (gap, pick) in picks {
    if not story.jump(gaps[Int(gap) % gaps.size]) { break }
    choices = story.latest().world.choices()
    expect story.choose(choices.get(Int(pick) % (choices.size + 1)))
  }

  if is_finished { _ = story.finish() }
  expect replay(write(story)) == story
}

// The scripts below are as readers have them in their links and on their shelves, and between them
// they make every choice. A renamed choice would drop such a strip from its shelf without a word,
// and a new cause or weight could change what it shows.
fn panels_of(link: Str) -> List<Event> {
  story = replay(link) else panic("a saved strip can't be read any more")
  expect story.is_finished and write(story) == link
  story.panels[1..].filter_map(panel => if panel.shown is :event(event) { event } else { none })
}

test "a saved strip of the record and the courtship still reads the same" {
  link = "100-reach_for_strap.100-grin.100-find_liv.500-lean.10000-ask_to_dance."
    + "21600000-long_way_home.86400000-see_her_off.604800000-post_letter.2592000000-sign."
    + "31536000000-train_late.31536000000-propose.315360000000-listen.end"
  expect panels_of(link) == [
    :strap_slips, :liv_looks_up, :heart_beats, :strap_caught, :sets_the_record, :dance,
    :northern_lights, :farewell, :team_writes, :joins_the_team, :liv_returns, :tove_is_born,
  ]
}

test "a saved strip of the crash still reads the same" {
  link = "500-taste_snow.1000-memorize_view.200-shout.3000-find_buckle.10000-splint_spruce."
    + "60000-talk_to_reporter.86400000-bend_the_knee.157680000000-feed_stray."
    + "315360000000-coach_tove.31536000000-check_straps.94608000000-mend_ramp."
    + "63072000000-speak_for_spruce.end"
  expect panels_of(link) == [
    :liv_looks_up, :apex, :gust_passes, :crashes, :liv_runs, :sits_up, :stretcher,
    :marries_the_dentist, :tove_tries, :first_cones, :gray_hair,
  ]
}

test "a saved strip of a long life still reads the same" {
  link = "3000-steer_wide.630720000000-hum.473040000000-plant_cone.157680000000-knock."
    + "157680000000-see_doctor.473040000000-climb_again.630720000000-leave_coffee."
    + "630720000000-tell_story.630720000000-scatter_cones.630720000000-dig."
    + "630720000000-save_plank.630720000000.end"
  expect panels_of(link) == [
    :strap_gives, :marries_the_dentist, :spruce_felled, :liv_comes_home, :late_love, :heart_mended,
    :dies_old, :snow_fails, :legend, :forest, :spruce_falls, :fiddle,
  ]
}

test "a saved strip of 240 years still reads the same" {
  link = "630720000000.630720000000.630720000000.630720000000.630720000000.630720000000."
    + "630720000000.630720000000.630720000000.630720000000.630720000000-pack_snow.630720000000."
    + "end"
  expect panels_of(link) == [
    :marries_the_dentist, :liv_comes_home, :heart_stops, :liv_dies, :snow_fails, :forgotten,
    :meadow, :spruce_falls, :nurse_log, :lynx, :snow_returns, :child_flies,
  ]
}

// When each choice has been on offer to readers. Their strips may make it at any of those times,
// and wouldn't replay if it were taken off offer then. So a row here may widen, but mustn't narrow.
table published(choice: Choice) -> (Int, Int) {
  :reach_for_strap  => (100, 2200)
  :grin             => (100, 500)
  :find_liv         => (200, 1200)
  :taste_snow       => (400, 700)
  :lean             => (700, 1600)
  :memorize_view    => (1100, 3500)
  :shout            => (1200, 2200)
  :steer_wide       => (2200, 3500)
  :find_buckle      => (4 * second, 15 * minute)
  :splint_spruce    => (4 * second, 30 * minute)
  :ask_to_dance     => (4 * second, 3 * hour)
  :talk_to_reporter => (10 * second, 30 * minute)
  :long_way_home    => (6 * hour, 11 * hour)
  :see_her_off      => (11 * hour, 7 * day)
  :bend_the_knee    => (day, 200 * day)
  :post_letter      => (7 * day, 120 * day)
  :sign             => (30 * day, 300 * day)
  :train_late       => (300 * day, 4 * year)
  :propose          => (year + 100 * day, 3 * year)
  :feed_stray       => (4 * year, 11 * year + 230 * day)
  :listen           => (7 * year, 17 * year + 230 * day)
  :coach_tove       => (13 * year, 24 * year)
  :check_straps     => (15 * year, 24 * year)
  :mend_ramp        => (18 * year, 28 * year + 130 * day)
  :speak_for_spruce => (20 * year, 32 * year + 300 * day)
  :plant_cone       => (32 * year + 300 * day, 46 * year)
  :knock            => (36 * year + 100 * day, 43 * year + 130 * day)
  :see_doctor       => (40 * year, 50 * year)
  :climb_again      => (55 * year, 67 * year)
  :leave_coffee     => (50 * year, 92 * year + 230 * day)
  :tell_story       => (50 * year, 105 * year)
  :scatter_cones    => (85 * year, 125 * year + 130 * day)
  :dig              => (110 * year, 165 * year + 130 * day)
  :save_plank       => (150 * year + 230 * day, 172 * year + 130 * day)
  :pack_snow        => (205 * year, 231 * year)
  :hum              => (100, 241 * year)
}

test "a choice is still open at every time when a saved strip could have made it" {
  choice = each(Choice.all)
  (opens, closes) = published(choice)
  expect choice.opens <= opens and closes <= choice.closes
}
