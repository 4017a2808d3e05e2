import test_tabs { css, open_blank_tab, open_tab }
import ./reader { age, finish_strip, pass }
import ./rules/clock { day, hour, minute, year }

with test_tabs

test "the strip so far has each panel, and a longer gap has a wider gutter" {
  tab = open_tab("/")
  for gap in ["a blink", "20 years", "1 minute"] { pass(tab, gap) }
  expect tab.texts(css(".so-far li + li .gutter")) == ["a blink", "20 years", "1 minute"]
  expect tab.attribute(css(".so-far li:nth-child(2) canvas"), "aria-label")
    == "The strap on his left boot slips one hole."
  widths = tab.bounding_boxes(css(".so-far li + li .gutter")).map(box => box.width)
  expect widths[0] < widths[2] < widths[1]
}

test "the last panel has a choice but no gap, and then the strip is finished" {
  set_time_limit(2m)

  tab = open_tab("/")
  for _ in 0..11 { pass(tab, "a blink") }
  expect tab.is_visible("1 panel left") and not tab.is_visible("Finish the strip")
  pass(tab, "a blink")
  expect tab.count(css("[aria-label=Gap]")) == 0
  tab.click("Shout something")
  finish_strip(tab)
  expect tab.count(css(".finished canvas")) == 13 and tab.count(css(".choice")) == 0
  expect tab.texts(css(".title-card :is(h2, p)"))
    == ["A comic in thirteen panels", "About One Second", "1.2 seconds"]
  expect tab.texts(css(".end-card p")) == [
    "Arvid is still in the air, 24 meters out.",
    "Liv has no idea.",
    "The spruce has grown 12 nanometers.",
    "You made 1 choice, and let 3 chances go by.",
  ]

  tab.click("Start another")
  expect age(tab) == "0 seconds" and tab.is_visible("12 panels left")
}

test "a strip fits a phone, both on the way and at the end" {
  set_time_limit(2m)

  tab = open_tab("/")
  tab.resize(360, 740)
  for _ in 0..12 {
    expect not tab.overflows_horizontally(css("html"))
    pass(tab, "20 years")
  }

  finish_strip(tab)
  expect tab.is_visible("The Long Way Down") and not tab.overflows_horizontally(css("html"))
}

test "a gutter rounds an uneven gap, whose exact length is a key or a tap away" {
  moves = "59900.{59 * minute + 56_500}.{90 * minute}.{200 * day}"
  is_finished = each(false, true)
  tab = open_blank_tab()
  tab.store(:local, "story", "\"{moves}\"")
  tab.visit(if is_finished { "/?strip={moves}.{"100.".repeat(8)}end" } else { "/" })
  expect tab.texts(css(".strip .gutter:not(:empty)"))[..4]
    == ["59.9 seconds", "about 1 hour", "about 2 hours", "200 days"]
  expect tab.texts(css(".exact-gaps dd")) == []
  if each(false, true) {
    tab.tap("The gaps, exactly")
  } else {
    tab.press_in("The gaps, exactly", "enter")
  }

  expect tab.texts(css(".exact-gaps dd")).size == if is_finished { 12 } else { 4 }
  expect tab.texts(css(".exact-gaps dl > *"))[..8] == [
    "Panel 1 to 2", "59.9 seconds", "Panel 2 to 3", "59 minutes, 56.5 seconds",
    "Panel 3 to 4", "1 hour, 30 minutes", "Panel 4 to 5", "200 days",
  ]
}

test "the longest words for a gap stay inside their gutter, and make no row taller" {
  set_time_limit(2m)

  longest = [59_900, 58 * minute + 1, 22 * hour + 1, 360 * day + 1, 20 * year - 1, 20 * year]
  moves = (longest[..] + longest).map(gap => "{gap}").join(".")
  tab = open_blank_tab()
  tab.store(:local, "story", "\"{moves}{each("", ".end")}\"")
  tab.visit("/")
  for width in [320, 721, 1400] {
    tab.resize(width, 900)
    expect not tab.overflows_horizontally(css("html, .strip .gutter"))
    tallest = tab.bounding_boxes(css(".strip canvas")).map(box => box.height).max() else 0.0
    for gutter in tab.bounding_boxes(css(".strip .gutter:not(:empty)")) {
      expect gutter.height <= tallest + 1.0
    }
  }
}
