import test_tabs { BrowserTab, becomes_true, css, open_blank_tab, open_tab, wait }
import ./reader {
  age, click_afresh, courtship, entry, finish_strip, go_to, on_stage, pass, wedding,
}
import ./rules/clock { year }

with test_tabs

fn button(panel: Int) -> Text { "Play on from here, panel {panel}" }

fn play_on(tab: BrowserTab, panel: Int) {
  tab.click(button(panel))
  wait(1s)
}

fn panels(tab: BrowserTab) -> List<Text> {
  var labels = List<Text>()
  for place in 2..=14 {
    labels.push(tab.name_of(css(".finished li:nth-child({place}) canvas")))
  }

  labels
}

fn is_stage_in_view(tab: BrowserTab, window_height: F64) -> Bool {
  stage = tab.bounding_box(css("#stage"))
  stage.y >= 0.0 and stage.y + stage.height <= window_height
}

test "playing on from a link makes it the reader's story up to there, and a reload keeps it" {
  tab = open_tab(wedding)
  expect tab.texts(css(".play-on")) == List.filled(12, Text("Play on from here"))
  expect tab.count(css(".finished li:nth-child(2) button")) == 0
  expect tab.name_of(css(".finished li:nth-child(3) button")) == button(2)
  play_on(tab, 6)
  if each(false, true) { tab.reload() }
  expect on_stage(tab).starts_with("Liv comes back. She says that the valley needs measuring.")
  expect tab.is_checked("Ask her the question") and age(tab) == "1 year, 100 days"
  expect tab.is_visible("7 panels left") and tab.is_visible("Let 0.5 seconds pass")
  expect tab.count(css(".so-far canvas")) == 6 and tab.count(css(".play-on")) == 0
  expect not tab.address().contains("strip") and tab.count(css(".shelf")) == 0
  expect tab.stored(:local, "story") == "\"{courtship}\""
}

test "another choice leads to another wedding, and the link still reads the same" {
  set_time_limit(2m)

  tab = open_tab(wedding)
  first_reading = panels(tab)
  play_on(tab, 6)
  tab.click("Let it be")
  go_to(tab, "A wedding", "about 2 years")
  expect on_stage(tab) == "Liv marries the dentist. Everyone's smile is perfect."
  expect age(tab) == "3 years, 130 days" and tab.is_visible("6 panels left")
  if each(false, true) { tab.visit(wedding) } else { tab.back() }
  expect panels(tab) == first_reading
  expect first_reading[6] == "Arvid and Liv are married at midsummer. The band has its waltz ready."
}

test "on the narrowest phone, the keyboard alone plays on and reaches the choice" {
  tab = open_blank_tab()
  tab.resize(320, 640)
  tab.visit(wedding)
  wait(100ms)
  tab.press("tab")
  expect tab.is_focused(button(2))
  tab.press(each("enter", "space"))
  wait(1s)
  expect age(tab) == "0.1 seconds" and tab.is_visible("11 panels left")
  expect tab.is_focused(css("#stage")) and is_stage_in_view(tab, 640)
  tab.press("tab")
  expect tab.is_focused("Reach for the strap")
  tab.press("up")
  expect tab.is_checked("Let it be")
  go_to(tab, "The landing", "3.4 seconds")
  expect on_stage(tab) == "He comes down at 70 meters, in several installments. A leg breaks."
}

test "from the last panel only its choice is left, and the new strip is shelved" {
  set_time_limit(2m)

  tab = open_tab(wedding)
  tab.resize(each(320, 1400), 640)
  play_on(tab, 13)
  expect is_stage_in_view(tab, 640) and age(tab) == "3 years, 130 days, 0.6 seconds"
  expect tab.count(css(".ruler, .coming-up")) == 0
  tab.click("Hum the old waltz")
  finish_strip(tab)
  expect tab.count(css(".shelf a")) == 1
  expect tab.attribute(css(".shelf a"), "href")
    == "?strip={courtship}.65664000000.100.100.100.100.100.100-hum.end"
}

test "playing on from one's own strip shelves the new one only if it differs" {
  set_time_limit(2m)

  tab = open_tab("/")
  tab.resize(320, 640)
  for _ in 0..12 { pass(tab, "a blink") }
  finish_strip(tab)
  play_on(tab, 13)
  finish_strip(tab)
  expect tab.count(css(".shelf a")) == 1
  play_on(tab, 12)
  expect age(tab) == "1.1 seconds" and tab.is_visible("1 panel left")
  expect tab.is_visible("Let 0.5 seconds pass")
  expect tab.is_focused(css("#stage")) and is_stage_in_view(tab, 640)
  pass(tab, "20 years")
  finish_strip(tab)
  expect tab.count(css(".shelf a")) == 2
  for place, shelved_age in ["20 years, 1.1 seconds", "1.2 seconds"] {
    click_afresh(tab, css(".shelf li:nth-child({place + 1}) a"))
    expect tab.texts(css(".title-card h2 + p")) == [shelved_age]
  }

  play_on(tab, 3)
  expect age(tab) == "0.2 seconds" and tab.count(css(".shelf a")) == 2
}

test "a panel that's played on from has its snapshot, its gap's events and its choices" {
  tab = open_tab("/?strip={"{20 * year}.".repeat(12)}end")
  play_on(tab, 2)
  expect on_stage(tab)
    == "A snapshot from 17 years ago. Liv marries the dentist. Everyone's smile is perfect."
  expect tab.count(css(".meanwhile > ul li")) == 3 and tab.is_visible("and 34 smaller things")
  expect tab.texts(css(".choice"))
    == ["Show Tove how to lean", "Replace a rotten plank", "Hum the old waltz", "Let it be"]
  expect tab.is_checked("Let it be")
}

test "each button is under its own panel, covers nothing, and can be tapped" {
  set_time_limit(2m)

  tab = open_blank_tab()
  tab.add_touch_screen()
  tab.resize(each(320, 721, 1400), 900)
  tab.visit(wedding)
  expect not tab.overflows_horizontally(css("html, .play-on"))
  pictures = tab.bounding_boxes(css(".finished canvas"))
  others = tab.bounding_boxes(css(".finished :is(.gutter, .card-face)"))
  for place, box in tab.bounding_boxes(css(".play-on")) {
    own = pictures[place + 1]
    expect box.height >= 24.0 and (box.y - own.y - own.height).abs() < 1.0
    expect own.x <= box.x and box.x + box.width <= own.x + own.width + 1.0
    expect not (pictures + others).any(other => other.overlaps(box))
  }

  tab.tap(button(12))
  wait(1s)
  expect age(tab) == "3 years, 130 days, 0.5 seconds" and is_stage_in_view(tab, 900)
}

// The wedding link, in a browser whose reader has a story of their own.
fn open_wedding_over(moves: Str) -> BrowserTab {
  tab = open_blank_tab()
  tab.store(:local, "story", "\"{moves}\"")
  tab.visit(wedding)
  tab
}

test "an unfinished story that would lose a panel goes only if the reader says so" {
  set_time_limit(2m)

  moves = each("5000", "100-grin.100", "{courtship}.65664000000")
  tab = open_wedding_over(moves)
  tab.resize(320, 640)
  play_on(tab, 6)
  expect tab.is_visible("Throw your unfinished strip away?")
  tab.click("Keep it")
  expect tab.stored(:local, "story") == "\"{moves}\"" and tab.address() == wedding
  expect tab.is_focused(button(6))
  play_on(tab, 6)
  tab.click("Throw it away")
  wait(1s)
  expect age(tab) == "1 year, 100 days" and not tab.address().contains("strip")
  expect tab.is_focused(css("#stage")) and is_stage_in_view(tab, 640)
}

test "there's no question if the new story has all of the reader's panels" {
  tab = open_wedding_over(each("100-grin", "100-reach_for_strap.100", courtship))
  play_on(tab, 6)
  expect age(tab) == "1 year, 100 days"
}

test "the reader's finished strip is shelved before another takes its place" {
  tab = open_wedding_over("{"200.".repeat(12)}end")
  play_on(tab, 6)
  tab.reload()
  expect age(tab) == "1 year, 100 days" and tab.texts(css(".shelf a")) == ["Still in the Air"]
}

test "a finished strip that can't be shelved is cut back only if the reader says so" {
  (answer, shown) = each(("Keep it", "Still in the Air"), ("Throw it away", "2.4 seconds"))
  tab = open_wedding_over("{"200.".repeat(12)}end")
  tab.visit("/")
  tab.set_storage_full(true)
  play_on(tab, 13)
  expect tab.is_visible("Throw your finished strip away?")
  tab.click(answer)
  expect tab.texts(css("#title, .age")) == [shown]
}

const blinks = "100.".repeat(12) + "end"

// This address, for a reader whose finished strip wouldn't fit on the shelf.
fn open_over_unshelved(address: Str) -> BrowserTab {
  tab = open_blank_tab()
  tab.store(:local, "story", "\"{blinks}\"")
  tab.set_storage_full(true)
  tab.visit(address)
  tab
}

test "keeping a finished strip from a friend's link shows it, and Back returns to the link" {
  tab = open_over_unshelved(wedding)
  for _ in 0..2 {
    play_on(tab, 3)
    tab.click("Keep it")
    wait(1s)
    expect tab.texts(css("#title")) == ["About One Second"] and tab.is_focused(css("#title"))
    tab.click("Copy a link")
    expect (tab.copied() else "").ends_with("/?strip={blinks}")
    tab.back()
    expect tab.texts(css("#title")) == ["Arvid and Liv"] and tab.address() == wedding
    expect tab.stored(:local, "story") == "\"{blinks}\""
  }
}

test "wherever the reader is told that they can still save their strip, a no lets them" {
  set_time_limit(3m)

  (address, opener) = each(
    (Text("/"), Text("Start another")),
    (Text("/"), button(3)),
    (wedding, Text("Make your own")),
    (wedding, button(3)),
    ("/?strip={blinks}", button(3)),
    (Text("/?strip=cut"), button(3)),
  )
  tab = open_over_unshelved(address)
  tab.click(opener)
  wait(1s)
  expect tab.has_text(css("dialog"), "You can still save it as a picture, or copy its link.")
  if each(false, true) { tab.press("escape") } else { tab.click("Keep it") }
  wait(1s)
  tab.click("Copy a link")
  expect (tab.copied() else "").ends_with("/?strip={blinks}")
  tab.click("Save as a picture")
  expect becomes_true(30s, () => tab.downloads().size == 1)
  expect tab.downloads()[0].name == "About One Second.png"
}

test "going Back from that question goes back, and nowhere else" {
  tab = open_blank_tab()
  tab.store(:local, "story", "\"{blinks}\"")
  tab.store(:local, "shelf", `{"scripts":["` + "200.".repeat(12) + `end"]}`)
  tab.set_storage_full(true)
  tab.visit(wedding)
  tab.click("Still in the Air")
  wait(1s)
  tab.click(each(button(3), Text("Make your own")))
  expect tab.is_visible("Throw your finished strip away?")
  tab.back()
  wait(1s)
  expect tab.address() == wedding and tab.count(css("dialog")) == 0
}

test "playing on drops the aim and resets the ruler, even in the very same panel" {
  tab = open_blank_tab()
  tab.store(:local, "shelf", `{"scripts":["` + "100.".repeat(12) + `end"]}`)
  tab.visit("/")
  pass(tab, "a blink")
  tab.click(entry("The landing"))
  expect tab.count(css(".entry input:checked")) == 1
  tab.click("About One Second")
  play_on(tab, 2)
  expect tab.count(css(".entry input:checked")) == 0 and tab.is_visible("Let 0.5 seconds pass")
}

const overtaken = "Your own story has changed in another tab, so it wasn't replaced."

test "a yes doesn't throw away a panel that another tab has added since the question" {
  (tab, other) = (open_wedding_over("5000"), open_tab("/"))
  play_on(tab, 6)
  pass(other, "1 year")
  tab.click("Throw it away")
  expect tab.is_visible(overtaken) and tab.address() == wedding
  expect age(other) == "1 year, 5 seconds"
  play_on(tab, 6)
  tab.click("Throw it away")
  wait(1s)
  expect age(tab) == "1 year, 100 days" and age(other) == age(tab)
}

test "playing on doesn't rub out a story that another tab has begun unheard" {
  tab = open_tab(wedding)
  tab.store(:local, "story", `"5000"`, is_heard: false)
  play_on(tab, 6)
  expect tab.is_visible(overtaken) and tab.stored(:local, "story") == `"5000"`
  play_on(tab, 6)
  expect tab.is_visible("Throw your unfinished strip away?")
}

test "the second half of a double click presses nothing that has come under the pointer" {
  set_time_limit(3m)

  tab = open_blank_tab()
  tab.resize(each(320, 1400), 900)
  for panel in 2..=13 {
    tab.visit(wedding)
    tab.double_click(button(panel))
    wait(1s)
    moves = wedding.cut('=').1 else panic("the link has a strip")
    expect tab.stored(:local, "story") == "\"{moves.split('.').list()[..panel - 1].join(".")}\""
    expect panel == 13 or tab.is_visible("Let 0.5 seconds pass")
  }
}

test "a double click doesn't answer the question that it brings up" {
  set_time_limit(3m)

  tab = open_wedding_over("5000")
  tab.resize(320, 640)
  play_on(tab, 6)
  answer = tab.bounding_box("Throw it away")
  tab.click("Keep it")
  tab.scroll_by(button(6), 0, tab.bounding_box(button(6)).y - answer.y)
  wait(1s)
  expect tab.bounding_box(button(6)).overlaps(answer)
  tab.double_click(button(6))
  wait(1s)
  expect tab.is_visible("Throw it away") and tab.stored(:local, "story") == `"5000"`
}
