import test_tabs { becomes_true, open_tab }

with test_tabs

test "a finished strip can be saved as a PNG" {
  tab = open_tab("/?strip={"100.".repeat(12)}end")
  tab.click("Save as a picture")
  expect becomes_true(30s, () => tab.downloads().size == 1)
  file = tab.downloads()[0]
  expect file.name == "About One Second.png" and file.body[1..].starts_with("PNG")

  // With gutters of 44, each panel is 608 wide and 456 high.
  expect file.body.be32(16) == 2000 and file.body.be32(20) == 5 * 456 + 6 * 44
}
