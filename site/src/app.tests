import test_tabs { css, open_tab }

with test_tabs

test "a gap leads to the next panel" {
  tab = open_tab("/")
  tab.click("Let a blink pass")
  expect tab.attribute(css("#stage"), "aria-label") == "The strap on his left boot slips one hole."
  tab.type("Gap", "30")
  tab.click("Let 20 years pass")
  expect tab.texts(css(".age")) == ["20 years, 0.1 seconds"]
}
