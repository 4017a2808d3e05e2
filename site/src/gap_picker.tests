import test_tabs { BrowserTab, css, open_tab, wait }
import ./reader { age, click_afresh, entry, pass }

with test_tabs

// Which cells of a lane have a class, counting from 0 for a blink.
fn marked(tab: BrowserTab, thread: Str, class: Str) -> List<Int> {
  var rungs = List<Int>()
  for rung in 0..31 {
    if tab.count(css(".lane[data-thread={thread}] .{class}:nth-child({rung + 1})")) == 1 {
      rungs.push(rung)
    }
  }

  rungs
}

test "the strap's lane shows when it can be caught, and follows the choice that's picked" {
  tab = open_tab("/")

  // It can be reached for from a blink to 2 seconds, and its buckle is in the snow from 5 seconds
  // to 5 minutes.
  expect marked(tab, "strap", "chance") == [0, 1, 2, 3, 4, 5, 7, 8, 9, 10, 11]
  expect marked(tab, "strap", "event") == [0, 4, 6, 12, 28]
  pass(tab, "a blink")
  tab.click("Reach for the strap")
  expect marked(tab, "strap", "chance") == []
  expect marked(tab, "strap", "event") == [3, 6, 14, 28]
}

test "each lane has its own thread's chances and events" {
  tab = open_tab("/")
  expect marked(tab, "spruce", "chance") == [6, 7, 8, 9, 10, 11, 12]
  expect marked(tab, "spruce", "event") == [3, 7, 22, 27, 30]
  expect marked(tab, "hill", "chance") == [0, 1, 2, 5, 8, 9, 10, 11, 12, 30]
  expect marked(tab, "hill", "event") == [3, 4, 17, 22, 28]
}

test "the outlook names what a gap is in time for, and those are the choices on arrival" {
  tab = open_tab("/")
  tab.type("Gap", "4")
  promised = tab.texts(css(".in-time > *"))
  expect promised == ["Reach for the strap", "Find Liv in the crowd", "Lean out over the tips"]
  expect tab.texts(css(".too-late > *")) == ["Grin for the camera", "Stick out your tongue"]
  pass(tab, "1 second")
  expect tab.texts(css(".choice")) == promised + ["Hum the old waltz", "Let it be"]
}

test "a long list of lost chances is cut short, with a count of the rest" {
  tab = open_tab("/")
  tab.type("Gap", "7")
  expect tab.texts(css(".too-late span")).size == 4
  expect tab.texts(css(".too-late em")) == ["and 4 more"]
}

test "the gap stops at a blink and at twenty years" {
  tab = open_tab("/")
  for _ in 0..5 { tab.click("Shorter") }
  expect tab.is_visible("Let a blink pass")
  tab.click("Longer")
  expect tab.is_visible("Let 0.2 seconds pass")
  tab.type("Gap", "30")
  tab.click("Longer")
  expect tab.is_visible("Let 20 years pass")
}

test "a press on a cell of the ruler picks that cell's gap, and Enter lets it pass" {
  tab = open_tab("/")
  cell = tab.bounding_box(css(".lane[data-thread=hill] .cell:nth-child(18)"))
  lanes = tab.bounding_box(css(".lanes"))
  tab.point_at(css(".lanes"), cell.x - lanes.x + cell.width / 2.0, cell.y - lanes.y + 4.0)
  tab.pointer_down()
  tab.pointer_up()
  expect tab.is_visible("Let 1 day pass")
  tab.press("enter")
  wait(1s)
  expect age(tab) == "1 day"
}

test "the ruler has a focus ring for the keys, and none for a press" {
  tab = open_tab("/")
  _ = press_at(tab, 17.5)
  expect tab.is_focused("Gap") and tab.count(css(".ruler :focus-visible")) == 0
  tab.press("right")
  expect tab.is_visible("Let 3 days pass") and tab.count(css(".ruler :focus-visible")) == 1
  tab.press("shift+tab")
  expect tab.count(css(".ruler :focus")) == 0
}

test "keys and presses on the ruler each go on from where the other left it" {
  tab = open_tab("/")
  tab.press_in("Gap", "right")
  _ = press_at(tab, 17.5)
  tab.press("left")
  expect tab.is_visible("Let 12 hours pass")
}

test "the gap's buttons fit the narrowest phone" {
  tab = open_tab("/")
  tab.resize(320, 640)
  expect not tab.overflows_horizontally(css("html"))
}

test "the page fits any window, whichever gap is picked" {
  set_time_limit(2m)

  tab = open_tab("/")
  tab.resize(each(280, 320, 481, 861), 800)
  pass(tab, "a blink")
  for rung in 0..31 {
    tab.type("Gap", "{rung}")
    expect not tab.overflows_horizontally(css("html"))
  }
}

// Presses the ruler so many cells from its start, and returns the position of the gap that's
// picked.
fn press_at(tab: BrowserTab, cells: F64) -> Text {
  tab.point_at(css(".lanes"), cells * tab.bounding_box(css(".lanes")).width / 31.0, 30.0)
  tab.pointer_down()
  tab.pointer_up()
  tab.value("Gap")
}

test "in a tablet's window, a press inside the ruler's first cell picks a blink" {
  tab = open_tab("/")
  tab.resize(850, 1400)
  expect press_at(tab, 0.8) == "0"
}

test "a press near either edge of any cell picks that cell's gap, at any width" {
  set_time_limit(2m)

  tab = open_tab("/")
  tab.resize(each(320, 850, 1280), 1400)
  edge = each(0.2, 0.8)
  for rung in 0..31 { expect press_at(tab, F64(rung) + edge) == "{rung}" }
}

test "the outlook speaks of the very gap that's aimed at, and not of the nearest on the ruler" {
  tab = open_tab("/")
  tab.click(entry("Memorize the view"))
  expect tab.attribute("Gap", "aria-valuetext") == "1.1 seconds"
  promised = tab.texts(css(".in-time > *"))
  expect promised == [
    "Reach for the strap",
    "Find Liv in the crowd",
    "Lean out over the tips",
    "Memorize the view",
  ]
  expect tab.texts(css(".too-late > *")) == ["Grin for the camera", "Stick out your tongue"]
  click_afresh(tab, entry("Shout something"))
  expect tab.texts(css(".too-late > *"))
    == ["Grin for the camera", "Find Liv in the crowd", "Stick out your tongue"]
  click_afresh(tab, entry("Memorize the view"))
  tab.press_in("Gap", "enter")
  wait(1s)
  expect age(tab) == "1.1 seconds"
  expect tab.texts(css(".choice")) == promised + ["Hum the old waltz", "Let it be"]
}

test "a gap that the button rounds is spelled out underneath" {
  tab = open_tab("/")
  pass(tab, "a blink")
  expect tab.count(css(".exact")) == 0
  tab.click(entry("A wedding"))
  expect tab.is_visible("Let about 3 years pass")
  expect tab.texts(css(".exact")) == ["3 years, 129 days, 23 hours, 59 minutes, 59.9 seconds"]
}

test "the ruler marks an aim where it falls among the ticks" {
  set_time_limit(2m)

  tab = open_tab("/")
  tab.resize(each(320, 1400), 900)
  expect tab.count(css(".aim")) == 0

  // These are at a blink, 1 second, 3.5 seconds and 18 years.
  for (name, rung) in [
    ("A boot strap", 0.0),
    ("The top of the arc", 4.0),
    ("The landing", 6.25),
    ("Replace a rotten plank", 29.6),
  ] {
    click_afresh(tab, entry(name))
    wait(200ms)
    (mark, lanes) = (tab.bounding_box(css(".aim")), tab.bounding_box(css(".lanes")))
    expect (mark.x + mark.width / 2.0 - lanes.x - (rung + 0.5) * lanes.width / 31.0).abs() < 1.0
  }
}

test "a press on the ruler drops the aim, even on the cell that was picked before" {
  (cells, gap) = each((3.5, "0.5 seconds"), (17.5, "1 day"))
  tab = open_tab("/")
  tab.click(entry("The landing"))
  _ = press_at(tab, cells)
  expect tab.is_visible("Let {gap} pass") and tab.count(css(".aim")) == 0
}
