import test_tabs { css, open_tab }
import ./reader { age, on_stage, pass }

with test_tabs

test "the first panel is the takeoff, with twelve to spend and nothing to choose" {
  tab = open_tab("/")
  expect on_stage(tab) == "Two o'clock on a Sunday in February. Arvid, who is 22, leaves the ramp."
  expect tab.is_visible("12 panels left") and age(tab) == "0 seconds"
  expect tab.count(css(".choice")) == 0
}

test "the age is the exact sum of the gaps" {
  tab = open_tab("/")
  for gap in ["a blink", "20 years", "12 hours", "12 hours", "30 seconds", "30 seconds"] {
    pass(tab, gap)
  }

  expect age(tab) == "20 years, 1 day, 1 minute, 0.1 seconds"
  expect tab.is_visible("6 panels left")
}

test "a choice is spoken in its panel, and changes what happens next" {
  tab = open_tab("/")
  pass(tab, "a blink")
  expect tab.texts(css(".choice"))
    == ["Reach for the strap", "Grin for the camera", "Hum the old waltz", "Let it be"]
  tab.click("Reach for the strap")
  expect on_stage(tab) == "The strap on his left boot slips one hole. “Oh no you don't.”"
  pass(tab, "5 seconds")
  expect on_stage(tab) == "He lands at 70 meters, one knee bent, as if it were easy."
  expect tab.is_checked("Let it be")
}

test "a choice that's changed before moving on has no effect" {
  other = each("Grin for the camera", "Let it be")
  tab = open_tab("/")
  pass(tab, "a blink")
  tab.click("Reach for the strap")
  tab.click(other)
  expect tab.is_checked(other) and not tab.is_checked("Reach for the strap")
  pass(tab, "5 seconds")
  expect on_stage(tab).contains("A leg breaks.")
}

test "an event that was missed by a long way is shown as a snapshot, with its age" {
  tab = open_tab("/")
  pass(tab, "10 years")
  expect on_stage(tab)
    == "A snapshot from 7 years ago. Liv marries the dentist. Everyone's smile is perfect."
}

test "the rest of a gap's events are listed, with the three greatest on top" {
  tab = open_tab("/")
  pass(tab, "0.5 seconds")
  expect on_stage(tab) == "Down by the fence, Liv looks up from pouring coffee."
  expect tab.texts(css(".meanwhile > ul li")) == [
    "The strap on his left boot slips one hole.",
    "A crow steps off a little spruce beside the landing.",
    "The man from the Valley Post fires his only flashbulb.",
  ]
  tab.click("and 1 smaller thing")
  expect tab.texts(css("details li")) == ["His heart beats. It has about two billion to go."]
  pass(tab, "a blink")
  expect tab.is_visible("Nothing else worth a panel.") and tab.count(css(".meanwhile li")) == 0
}

test "nothing that a reader does at random breaks the page" {
  set_time_limit(2m)

  open_tab("/").run_random_steps(80)
}
