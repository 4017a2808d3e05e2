// A finger on the ruler may be picking a gap, or only scrolling the page.
import test_tabs { BrowserTab, css, wait }
import ./reader { aiming, entry, on_stage, open_phone }

with test_tabs

const lanes = css(".lanes")

// A phone that's scrolled to have the ruler at the bottom of its screen.
fn open_at_ruler(width: Int, height: Int, is_aimed: Bool) -> BrowserTab {
  tab = open_phone(width, height)
  tab.visit("/")
  if is_aimed { tab.tap(entry("The landing")) }
  tab.scroll_by(css(".coming-up h2"), 0, tab.bounding_box(lanes).y - F64(height - 180))
  wait(1s)
  tab
}

test "a swipe up from the ruler scrolls the page, and leaves the gap and the aim" {
  set_time_limit(2m)

  (width, height) = each((390, 700), (320, 640))
  is_aimed = each(true, false)
  tab = open_at_ruler(width, height, is_aimed)
  before = tab.bounding_box(lanes)
  tab.finger_down(lanes, 0.75 * before.width, 12)
  tab.finger_move(lanes, 0.75 * before.width, 12 - 250)
  tab.finger_up()
  expect tab.bounding_box(lanes).y < before.y - 100.0
  if is_aimed {
    expect aiming(tab) == ["The landing", "Let 3.5 seconds pass"]
    tab.tap("Let 3.5 seconds pass")
    expect on_stage(tab) == "He comes down at 70 meters, in several installments. A leg breaks."
  } else {
    expect aiming(tab) == ["Let 0.5 seconds pass"]
  }
}

test "a tap on the ruler, or a drag along it, picks the gap under the finger and drops the aim" {
  set_time_limit(2m)

  (width, height) = each((390, 700), (320, 640))
  tab = open_at_ruler(width, height, true)
  cell = tab.bounding_box(lanes).width / 31.0
  start = each(23.25, 5.5, 30.5)
  tab.finger_down(lanes, start * cell, 12)
  if start != 23.25 {
    tab.finger_move(lanes, 17.5 * cell, 16)
    expect aiming(tab) == ["Let 1 day pass"]
    tab.finger_move(lanes, 23.25 * cell, 12)
  }

  tab.finger_up()
  expect aiming(tab) == ["Let 180 days pass"]
}
