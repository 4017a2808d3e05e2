import test_tabs { BrowserTab, css, open_blank_tab, open_tab, wait }
import ./reader { age, finish_strip, on_stage, pass }

with test_tabs

const blinks = "100.".repeat(12) + "end"

test "a reload keeps the story, and the choice in its latest panel" {
  tab = open_tab("/")
  pass(tab, "a blink")
  tab.click("Reach for the strap")
  tab.reload()
  expect age(tab) == "0.1 seconds" and tab.is_checked("Reach for the strap")
}

test "two tabs add to the same story, and neither turns its time back" {
  (one, other) = (open_tab("/"), open_tab("/"))
  pass(one, "1 year")
  pass(other, "a blink")
  pass(one, "1 day")
  expect age(one) == "1 year, 1 day, 0.1 seconds" and age(other) == age(one)
}

test "a tab that hasn't heard of another's panels doesn't rub them out" {
  move = each("Let a blink pass", "Grin for the camera")
  tab = open_tab("/")
  pass(tab, "a blink")
  tab.store(:local, "story", `"100-reach_for_strap.5000"`, is_heard: false)
  tab.click(move)
  wait(1s)
  expect tab.stored(:local, "story") == `"100-reach_for_strap.5000"`
  expect age(tab) == "5.1 seconds"
  pass(tab, "a blink")
  expect age(tab) == "5.2 seconds"
}

test "a tab that still shows a finished strip doesn't throw away the next one" {
  tab = open_tab("/")
  tab.store(:local, "story", "\"{blinks}\"")
  wait(50ms)
  tab.store(:local, "story", `"5000"`, is_heard: false)
  tab.click("Start another")
  expect age(tab) == "5 seconds"
}

test "the story goes on if it can't be saved" {
  tab = open_tab("/")
  tab.set_storage_full(true)
  pass(tab, "1 year")
  pass(tab, "1 day")
  expect age(tab) == "1 year, 1 day"
}

test "a saved story that's damaged gives way to a new one" {
  tab = open_tab("/")
  tab.store(:local, "story", each("\"100-propose\"", "not JSON"))
  tab.reload()
  expect age(tab) == "0 seconds"
  pass(tab, "a blink")
  expect age(tab) == "0.1 seconds"
}

test "starting over asks first" {
  tab = open_tab("/")
  pass(tab, "1 year")
  tab.click("Start over")
  tab.click("Keep going")
  expect age(tab) == "1 year"
  tab.click("Start over")
  tab.click("Throw it away")
  expect age(tab) == "0 seconds" and on_stage(tab).contains("leaves the ramp")
}

test "a finished strip stays on the shelf, and its link shows it in another browser" {
  set_time_limit(2m)

  tab = open_tab("/")
  for _ in 0..12 { pass(tab, "a blink") }
  finish_strip(tab)
  tab.click("Copy a link")
  link = tab.copied() else panic("nothing was copied")
  expect link.ends_with("/?strip={blinks}")

  tab.click("Start another")
  expect tab.texts(css(".shelf li")) == ["About One Second (1.2 seconds)"]
  expect tab.is_visible("Between them they show 13 of the 122 things that can happen.")
  tab.click("About One Second")
  wait(100ms)
  expect tab.is_focused(css("#title"))
  expect tab.count(css(".finished canvas")) == 13

  friend = open_tab("/?{link.cut('?').1 else ""}", browser: "friend")
  expect friend.texts(css("#title")) == ["About One Second"] and friend.count(css(".shelf")) == 0
}

fn finish_twelve(tab: BrowserTab, gap: Int) {
  tab.store(:local, "story", "\"{List.filled(12, "{gap}").join(".")}\"")
  wait(50ms)
  finish_strip(tab)
}

test "the shelf keeps every finished strip once, with the newest first" {
  set_time_limit(2m)

  (tab, other) = (open_tab("/"), open_tab("/"))
  finish_twelve(tab, 100)
  finish_twelve(other, 20 * 365 * 86_400_000)
  finish_twelve(tab, 100)
  tab.reload()
  expect tab.texts(css(".shelf li"))
    == ["The Long Way Down (240 years)", "About One Second (1.2 seconds)"]

  // They share only the takeoff.
  expect tab.is_visible("Between them they show 25 of the 122 things that can happen.")
}

test "a damaged strip is left off the shelf, and the others stay" {
  tab = open_tab("/")
  tab.store(:local, "shelf", `{"scripts":["100-propose","` + blinks + `"]}`)
  tab.reload()
  expect tab.texts(css(".shelf a")) == ["About One Second"]
}

test "making your own after a link starts a new strip if yours was finished, and that one is kept" {
  tab = open_tab("/")
  finish_twelve(tab, 200)
  tab.visit("/?strip={blinks}")
  tab.click("Make your own")
  expect age(tab) == "0 seconds" and tab.texts(css(".shelf a")) == ["Still in the Air"]
}

test "reading a link leaves the reader's own story alone" {
  tab = open_tab("/")
  pass(tab, "1 year")
  tab.visit("/?strip={blinks}")
  tab.click("Make your own")
  expect age(tab) == "1 year"
}

test "a link that's been cut short says so" {
  tab = open_tab("/?strip=100.100.1" + each("", "00"))
  expect tab.is_visible("That link doesn't hold a whole strip, so here is your own.")
  expect age(tab) == "0 seconds"
}

test "a saved story that can't be read isn't rubbed out without a word" {
  tab = open_tab("/")
  tab.store(:local, "story", `"100-grin.5000.100-yodel"`)
  tab.reload()
  expect tab.texts(css(".alert")) == ["Your saved story couldn't be read, so here is a new one."]
  pass(tab, "a blink")
  expect tab.count(css(".alert")) == 0
  expect tab.stored(:local, "story.unread") == `"100-grin.5000.100-yodel"`
}

// Cuts saved text short or changes a letter of it, some eighths of the way along.
fn damaged(text: Str, eighths: Int, is_cut: Bool) -> Text {
  at = text.size * eighths / 8
  text.first_bytes(at) + if is_cut { "" } else { "x{text.bytes[at + 1..].utf8_lossy()}" }
}

fn is_stored(tab: BrowserTab, text: Str) -> Bool {
  tab.stored_keys(:local).any(key => tab.stored(:local, key) == text)
}

test "however the story is damaged, the reader is told and its text is kept" {
  set_time_limit(2m)

  saved = damaged(`"100-reach_for_strap.5000-ask_to_dance"`, each(0..8), each(false, true))
  tab = open_blank_tab()
  tab.store(:local, "story", saved)
  tab.visit("/")
  expect tab.count(css(".alert")) == 1
  pass(tab, "a blink")
  expect is_stored(tab, saved)
}

test "however the shelf is damaged, the reader is told and its text is kept" {
  set_time_limit(2m)

  saved = damaged(`{"scripts":["` + blinks + `"]}`, each(0..8), each(false, true))
  tab = open_blank_tab()
  tab.store(:local, "shelf", saved)
  tab.visit("/")
  expect tab.count(css(".alert")) == 1
  finish_twelve(tab, 200)
  expect is_stored(tab, saved)
    or (tab.stored(:local, "shelf") else "").starts_with(saved.first_bytes(saved.size - 2))
}

test "a yes to starting over doesn't throw away a story that was begun since the question" {
  (tab, other) = (open_tab("/"), open_tab("/"))
  pass(tab, "a blink")
  tab.click("Start over")
  other.click("Start over")
  other.click("Throw it away")
  pass(other, "1 year")
  tab.click("Throw it away")
  expect age(tab) == "1 year" and age(other) == "1 year"
}

test "a strip that was finished while storage was full isn't lost by starting another" {
  tab = open_tab("/")
  tab.store(:local, "story", "\"{"100.".repeat(11)}100\"")
  wait(50ms)
  tab.set_storage_full(true)
  finish_strip(tab)
  tab.set_storage_full(false)
  tab.click("Start another")
  tab.reload()
  expect tab.texts(css(".shelf a")) == ["About One Second"]
}

test "a strip that can't be shelved goes only if the reader says so" {
  (address, button) = each(("/", "Start another"), ("/?strip={blinks}", "Make your own"))
  (answer, is_kept) = each(("Keep it", true), ("Throw it away", false))
  tab = open_blank_tab()
  tab.store(:local, "story", "\"{"200.".repeat(12)}end\"")
  tab.visit(address)
  tab.set_storage_full(true)
  tab.click(button)
  tab.click(answer)
  expect tab.texts(css("#title, .age"))
    == if is_kept { ["Still in the Air"] } else { ["0 seconds"] }
}
