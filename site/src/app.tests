import test_tabs { open_tab }

with test_tabs

test "the page says how long a gap can be" {
  expect open_tab("/").is_visible("A gap can last from a blink to 20 years.")
}
