import test_tabs { css, open_tab }
import ./reader { age, finish_strip, pass }

with test_tabs

test "the strip so far has each panel, and a longer gap has a wider gutter" {
  tab = open_tab("/")
  for gap in ["a blink", "20 years", "1 minute"] { pass(tab, gap) }
  expect tab.texts(css(".so-far li + li .gutter")) == ["a blink", "20 years", "1 minute"]
  expect tab.attribute(css(".so-far li:nth-child(2) canvas"), "aria-label")
    == "The strap on his left boot slips one hole."
  widths = tab.bounding_boxes(css(".so-far li + li .gutter")).map(box => box.width)
  expect widths[0] < widths[2] < widths[1]
}

test "the last panel has a choice but no gap, and then the strip is finished" {
  set_time_limit(2m)

  tab = open_tab("/")
  for _ in 0..11 { pass(tab, "a blink") }
  expect tab.is_visible("1 panel left") and not tab.is_visible("Finish the strip")
  pass(tab, "a blink")
  expect tab.count(css("[aria-label=Gap]")) == 0
  tab.click("Shout something")
  finish_strip(tab)
  expect tab.count(css(".finished canvas")) == 13 and tab.count(css(".choice")) == 0
  expect tab.texts(css(".title-card :is(h2, p)"))
    == ["A comic in thirteen panels", "About One Second", "1.2 seconds"]
  expect tab.texts(css(".end-card p")) == [
    "Arvid is still in the air, 24 meters out.",
    "Liv has no idea.",
    "The spruce has grown 12 nanometers.",
    "You made 1 choice, and let 3 chances go by.",
  ]

  tab.click("Start another")
  expect age(tab) == "0 seconds" and tab.is_visible("12 panels left")
}

test "a strip fits a phone, both on the way and at the end" {
  set_time_limit(2m)

  tab = open_tab("/")
  tab.resize(360, 740)
  for _ in 0..12 {
    expect not tab.overflows_horizontally(css("html"))
    pass(tab, "20 years")
  }

  finish_strip(tab)
  expect tab.is_visible("The Long Way Down") and not tab.overflows_horizontally(css("html"))
}
