import test_tabs { css, open_tab }
import ./reader { age, on_stage, pass, wedding }
import ./rules/clock { year }
import ./rules/events { Event }
import ./words/captions { event_caption }

with test_tabs

test "the first panel is the takeoff, with twelve to spend and nothing to choose" {
  tab = open_tab("/")
  expect on_stage(tab) == "Two o'clock on a Sunday in February. Arvid, who is 22, leaves the ramp."
  expect tab.is_visible("12 panels left") and age(tab) == "0 seconds"
  expect tab.count(css(".choice")) == 0
}

test "the age is the exact sum of the gaps" {
  tab = open_tab("/")
  for gap in ["a blink", "20 years", "12 hours", "12 hours", "30 seconds", "30 seconds"] {
    pass(tab, gap)
  }

  expect age(tab) == "20 years, 1 day, 1 minute, 0.1 seconds"
  expect tab.is_visible("6 panels left") and tab.count(css(".pips i:not(.spent)")) == 6
}

test "a choice is spoken in its panel, and changes what happens next" {
  tab = open_tab("/")
  pass(tab, "a blink")
  expect tab.texts(css(".choice"))
    == ["Reach for the strap", "Grin for the camera", "Hum the old waltz", "Let it be"]
  tab.click("Reach for the strap")
  expect on_stage(tab) == "The strap on his left boot slips one hole. “Oh no you don't.”"
  pass(tab, "5 seconds")
  expect on_stage(tab) == "He lands at 70 meters, one knee bent, as if it were easy."
  expect tab.is_checked("Let it be")
}

test "a choice that's changed before moving on has no effect" {
  other = each("Grin for the camera", "Let it be")
  tab = open_tab("/")
  pass(tab, "a blink")
  tab.click("Reach for the strap")
  tab.click(other)
  expect tab.is_checked(other) and not tab.is_checked("Reach for the strap")
  pass(tab, "5 seconds")
  expect on_stage(tab).contains("A leg breaks.")
}

test "an event that was missed by a long way is shown as a snapshot, with its age" {
  tab = open_tab("/")
  pass(tab, "10 years")
  expect on_stage(tab)
    == "A snapshot from 7 years ago. Liv marries the dentist. Everyone's smile is perfect."
}

test "the rest of a gap's events are listed, with the three greatest on top" {
  tab = open_tab("/")
  pass(tab, "0.5 seconds")
  expect on_stage(tab) == "Down by the fence, Liv looks up from pouring coffee."
  expect tab.texts(css(".meanwhile > ul li")) == [
    "The strap on his left boot slips one hole.",
    "A crow steps off a little spruce beside the landing.",
    "The man from the Valley Post fires his only flashbulb.",
  ]
  tab.click("and 1 smaller thing")
  expect tab.texts(css("details li")) == ["His heart beats. It has about two billion to go."]
  pass(tab, "a blink")
  expect tab.is_visible("Nothing else worth a panel.") and tab.count(css(".meanwhile li")) == 0
}

fn told(events: [Event]) -> List<Text> { events.map(event => Text(event_caption(event))) }

test "all of a long gap is listed in order of time, and none of it again after the next" {
  tab = open_tab("/")
  pass(tab, "20 years")
  expect on_stage(tab).contains("Liv marries the dentist.")
  expect tab.texts(css(".meanwhile > ul li")) == told([:crashes, :liv_stays_south, :tove_tries])
  tab.click("and 34 smaller things")
  expect tab.texts(css("details li")) == told([
    :strap_slips, :liv_looks_up, :heart_beats, :crow_leaves, :flashbulb, :strap_frays,
    :snowflake_lands, :cup_overflows, :hush, :apex, :sees_the_road, :liv_looks_down, :gust_passes,
    :strap_gives, :spruce_snaps, :liv_runs, :sits_up, :crow_takes_buckle, :stretcher,
    :dentist_dances, :lies_awake, :back_page, :train_leaves, :thaw, :spruce_forks, :letter_unsent,
    :limps, :sawmill, :spruce_outgrows_him, :birth_notice, :buckle_in_the_nest, :floodlights,
    :first_cones, :gray_hair,
  ])

  pass(tab, "20 years")
  expect on_stage(tab).contains("Liv moves back to the valley")
  expect tab.texts(css(".meanwhile > ul li"))
    == told([:hill_closes, :spruce_too_crooked, :grandchild])
  tab.click("and 1 smaller thing")
  expect tab.texts(css("details li")) == told([:tove_quits])
}

test "nothing that a reader does at random breaks the page" {
  set_time_limit(2m)

  open_tab("/").run_random_steps(80)
}

test "an event is a snapshot if its season is over, and not while it lasts" {
  set_time_limit(2m)

  (closed, married) = (event_caption(:hill_closes), event_caption(:marries_the_dentist))
  (gaps, words) = each(
    ("20 years, 10 years", "A snapshot from 2 years ago. {closed}"),
    ("3 years, 1 year", "A snapshot from 235 days ago. {married}"),
    ("3 years, 180 days", Text(married)),
    ("180 days, 30 days", "A snapshot from 10 days ago. {event_caption(:limps)}"),
    ("180 days, 14 days, 14 days", Text(event_caption(:limps))),
  )
  tab = open_tab("/")
  for gap in gaps.split_text(", ") { pass(tab, gap) }
  expect on_stage(tab) == words
}

test "an old link's event is a snapshot just if it's out of season" {
  tab = open_tab(wedding)
  expect tab.name_of(css(".finished li:nth-child(8) canvas")) == event_caption(:wedding)
  tab.visit("/?strip={20 * year}.{10 * year}.{"100.".repeat(10)}end")
  expect tab.name_of(css(".finished li:nth-child(4) canvas"))
    == "A snapshot from 2 years ago. The ramp is found to be mostly paint. The hill is closed."
}
