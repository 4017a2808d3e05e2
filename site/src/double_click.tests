import test_tabs { BrowserTab, css, open_tab, wait }
import ./reader { age, aiming, entry, pass, wedding }

with test_tabs

// Clicks a target's middle, and then whatever is at that spot after a pause.
fn click_twice(tab: BrowserTab, target: Str, pause: Duration) {
  tab.hover(target)
  for time in [pause, 1s] {
    tab.pointer_down()
    tab.pointer_up()
    wait(time)
  }
}

test "on a scrolled page, a double click on the main button doesn't move the ruler" {
  tab = open_tab("/")
  tab.resize(1366, 650)
  tab.scroll_by(css("h1"), 0, 200)
  tab.click(entry("A boot strap"))
  click_twice(tab, "Let a blink pass", each(120ms, 400ms))
  expect age(tab) == "0.1 seconds" and tab.is_visible("11 panels left")
  expect tab.is_checked("Let it be") and aiming(tab) == ["Let 0.5 seconds pass"]
}

test "a double click on the answer to a question doesn't move the ruler behind it" {
  tab = open_tab("/")
  tab.resize(1000, 700)
  pass(tab, "0.5 seconds")
  tab.visit(wedding)
  tab.click("Play on from here, panel 3")
  wait(1s)
  click_twice(tab, "Throw it away", each(120ms, 400ms))
  expect aiming(tab) == ["Let 0.5 seconds pass"] and tab.is_focused(css("#stage"))
}

test "two quick clicks on Shorter or Longer take two steps" {
  (button, gap) = each(("Shorter", "0.2 seconds"), ("Longer", "2 seconds"))
  tab = open_tab("/")
  click_twice(tab, button, 120ms)
  expect aiming(tab) == ["Let {gap} pass"]
}
