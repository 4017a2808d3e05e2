// A finger on the ruler may be picking a gap, or only scrolling the page.
import random
import test_tabs { BrowserTab, css, wait }
import ./reader { aiming, entry, on_stage, open_phone, scroll_to }

with test_tabs

const lanes = css(".lanes")

// A phone that's scrolled to have the ruler at the bottom of its screen.
fn open_at_ruler(width: Int, height: Int, is_aimed: Bool) -> BrowserTab {
  tab = open_phone(width, height)
  tab.visit("/")
  if is_aimed { tab.tap(entry("The landing")) }
  scroll_to(tab, lanes, F64(height - 180))
  tab
}

test "a swipe up from the ruler scrolls the page, and leaves the gap and the aim" {
  set_time_limit(2m)

  (width, height) = each((390, 700), (320, 640))
  is_aimed = each(true, false)
  tab = open_at_ruler(width, height, is_aimed)
  before = tab.bounding_box(lanes)
  tab.finger_down(lanes, 0.75 * before.width, 12)
  tab.finger_move(lanes, 0.75 * before.width, 12 - 250)
  tab.finger_up()
  expect tab.bounding_box(lanes).y < before.y - 100.0
  if is_aimed {
    expect aiming(tab) == ["The landing", "Let 3.5 seconds pass"]
    tab.tap("Let 3.5 seconds pass")
    expect on_stage(tab) == "He comes down at 70 meters, in several installments. A leg breaks."
  } else {
    expect aiming(tab) == ["Let 0.5 seconds pass"]
  }
}

test "a tap on the ruler, or a drag along it, picks the gap under the finger and drops the aim" {
  set_time_limit(2m)

  (width, height) = each((390, 700), (320, 640))
  tab = open_at_ruler(width, height, true)
  cell = tab.bounding_box(lanes).width / 31.0
  start = each(23.25, 5.5, 30.5)
  tab.finger_down(lanes, start * cell, 12)
  if start != 23.25 {
    tab.finger_move(lanes, 17.5 * cell, 16)
    expect aiming(tab) == ["Let 1 day pass"]
    tab.finger_move(lanes, 23.25 * cell, 12)
  }

  tab.finger_up()
  expect aiming(tab) == ["Let 180 days pass"]
}

test "a mouse drags the ruler past either end, and lets go of it there" {
  tab = open_at_ruler(1024, 500, true)
  width = tab.bounding_box(lanes).width
  (end, gap) = each((-20.0, "a blink"), (width + 20.0, "20 years"))
  tab.point_at(lanes, 17.5 * width / 31.0, 12)
  tab.pointer_down()
  expect aiming(tab) == ["Let 1 day pass"]
  tab.point_at(lanes, end, -60)
  tab.pointer_up()
  tab.point_at(lanes, width / 2.0, 12)
  expect aiming(tab) == ["Let {gap} pass"] and tab.is_focused("Gap")
}

test "a finger can nudge the ruler by a single cell" {
  tab = open_at_ruler(390, 700, true)
  cell = tab.bounding_box(lanes).width / 31.0
  tab.finger_down(lanes, 16.5 * cell, 12)
  tab.finger_move(lanes, 17.5 * cell, 12)
  tab.finger_up()
  expect aiming(tab) == ["Let 1 day pass"]
}

test "no swipe that scrolls changes the gap or the aim, wherever it starts and however it wanders" {
  set_time_limit(3m)

  (width, height) = each((390, 700), (1024, 500))
  var dice = random.new(width), scrolls = 0
  tab = open_phone(width, height)
  for part in [".lanes", ".lanes", ".lane-names", ".entries", ".go", ".go .primary"] {
    tab.visit("/")
    for _ in 0..6 {
      wait(1s)
      tab.tap(entry("The landing"))
      scroll_to(tab, css(part), 130)
      size = tab.bounding_box(css(part))
      (x, y) = ((0.05 + 0.9 * dice.float()) * size.width, (0.05 + 0.9 * dice.float()) * size.height)
      tab.finger_down(css(part), x, y)
      before = (tab.bounding_boxes(css(".entry")), tab.value("Gap"))

      // A finger often rolls sideways a little as it lands.
      tab.finger_move(css(part), x + 24.0 * dice.float() - 12.0, y)
      reach = if dice.below(2) == 0 { -90.0 } else { 90.0 }
      slant = dice.float() * if size.x + x < F64(width / 2) { 72.0 } else { -72.0 }
      tab.finger_move(css(part), x + slant, y + reach)
      if dice.below(4) == 0 { tab.cancel_touch() } else { tab.finger_up() }
      if tab.bounding_boxes(css(".entry")) == before.0 { continue }
      scrolls += 1
      expect aiming(tab) == ["The landing", "Let 3.5 seconds pass"] and tab.value("Gap") == before.1
    }
  }

  expect scrolls >= 12
}

test "the wheel over the ruler only scrolls, even once the ruler has the focus" {
  tab = open_at_ruler(1024, 500, true)
  tab.focus("Gap")
  tab.scroll_by(lanes, each(0.0, 80.0), each(-80.0, 80.0))
  expect aiming(tab) == ["The landing", "Let 3.5 seconds pass"] and tab.value("Gap") == "3"
}
