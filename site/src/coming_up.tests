import test_tabs { BoundingBox, BrowserTab, css, open_blank_tab, open_tab, wait }
import ./reader { age, aiming, click_afresh, entry, finish_strip, go_to, on_stage, pass }
import ./rules/clock { year }

with test_tabs

fn open_story(moves: Str) -> BrowserTab {
  tab = open_blank_tab()
  tab.store(:local, "story", "\"{moves}\"")
  tab.visit("/")
  tab
}

// Each entry's name, lane and gap.
fn lines(tab: BrowserTab) -> List<Text> {
  tab.texts(css(".entry span")).chunks(3).map(parts => parts.join(" | "))
}

test "the first panel's list has nine events and eighteen choices, and no dance" {
  tab = open_tab("/")
  listed = lines(tab)
  expect listed.size == 27
  expect tab.texts(css(".entry.event .gap")) == [
    "a blink", "0.2 seconds", "0.6 seconds", "1 second", "1.6 seconds", "2.2 seconds",
    "3.5 seconds", "about 1 year", "about 3 years",
  ]
  expect listed[..3] == [
    "A boot strap | Strap | a blink",
    "Reach for the strap | Strap | a blink",
    "Grin for the camera | Hill | a blink",
  ]
  expect listed.last() == "Replace a rotten plank | Hill | 18 years"
  expect tab.count(entry("The dance")) == 0
  expect tab.is_visible("Stopping on the way can bring more within reach.")
  expect tab.name_of(css(".entry:nth-child(1) input")) == "Event: A boot strap, Strap, a blink"
  expect tab.name_of(css(".entry:nth-child(3) input"))
    == "Choice: Grin for the camera, Hill, a blink"
}

test "aiming spends nothing, and the gap that then passes is kept exactly" {
  set_time_limit(2m)

  tab = open_tab("/")
  tab.click(entry("The landing"))
  expect tab.is_visible("12 panels left") and age(tab) == "0 seconds"
  tab.click("Let 3.5 seconds pass")
  wait(1s)
  expect on_stage(tab) == "He comes down at 70 meters, in several installments. A leg breaks."
  go_to(tab, "A wedding", "about 3 years")
  wedding = "Liv marries the dentist. Everyone's smile is perfect."
  for _ in 0..2 {
    expect on_stage(tab) == wedding and age(tab) == "3 years, 130 days"
    expect_the_weddings_gap(tab)
    tab.reload()
  }

  for _ in 0..10 { pass(tab, "a blink") }
  finish_strip(tab)
  tab.click("Copy a link")
  link = tab.copied() else panic("nothing was copied")
  friend = open_tab("/?{link.cut('?').1 else ""}", browser: "friend")
  expect friend.attribute(css(".finished li:nth-child(4) canvas"), "aria-label") == wedding
  expect_the_weddings_gap(friend)
}

fn expect_the_weddings_gap(tab: BrowserTab) {
  expect tab.texts(css(".strip .gutter:not(:empty)"))[1] == "about 3 years"
  tab.click("The gaps, exactly")
  expect tab.texts(css(".exact-gaps dd"))[1]
    == "3 years, 129 days, 23 hours, 59 minutes, 56.5 seconds"
}

test "six aimed panels lead to Arvid's own wedding, with no snapshot on the way" {
  set_time_limit(2m)

  tab = open_tab("/")
  for (name, gap, choice) in [
    ("Reach for the strap", "a blink", "Reach for the strap"),
    ("Find Liv in the crowd", "a blink", "Find Liv in the crowd"),
    ("Ask Liv to the dance", "3.8 seconds", "Ask Liv to the dance"),
    ("The dance", "about 6 hours", "Take the long way home"),
    ("News of Liv", "about 1 year", "Ask her the question"),
  ] {
    go_to(tab, name, gap)
    expect not on_stage(tab).contains("snapshot")
    tab.click(choice)
  }

  go_to(tab, "A wedding", "about 2 years")
  expect on_stage(tab) == "Arvid and Liv are married at midsummer. The band has its waltz ready."
  expect age(tab) == "3 years, 130 days" and tab.is_visible("6 panels left")
}

test "the list reaches just twenty years, and doesn't tell what becomes of Arvid's heart" {
  set_time_limit(2m)

  nearer: List<Text> = [
    "Men with a saw | Spruce | about 3 years",
    "Eleven boxes | Liv | about 6 years",
    "Knock on her door | Liv | about 6 years",
  ]
  expect lines(open_story("{20 * year}.{10 * year}"))
    == nearer + [
      "Mention the ache to a doctor | Arvid | 10 years",
      "Arvid's heart | Arvid | 20 years",
      "Leave coffee at the grave | Liv | 20 years",
      "Tell a child about the jump | Arvid | 20 years",
    ]
  expect lines(open_story("{20 * year}.{10 * year - 100}"))
    == nearer + ["Mention the ache to a doctor | Arvid | about 10 years"]
  expect lines(open_story("{20 * year}.{20 * year}-see_doctor"))
    .has("Arvid's heart | Arvid | 10 years")
}

test "an empty list says so, and there's none once the panels are spent" {
  nothing = "Nothing to aim at in the next twenty years."
  tab = open_story("{"{20 * year}.".repeat(10)}{5 * year}")
  expect lines(tab) == ["Pack the snow into a ramp | Flight | a blink"]
  expect not tab.is_visible(nothing)
  tab.click("Pack the snow into a ramp")
  expect lines(tab) == [] and tab.is_visible(nothing) and tab.is_visible("Coming up")
  pass(tab, "20 years")
  expect tab.is_visible("0 panels left")
  expect not tab.is_visible(nothing) and not tab.is_visible("Coming up")
}

test "a choice that changes how the landing goes leaves the aim on it" {
  tab = open_tab("/")
  pass(tab, "a blink")
  tab.click(entry("The landing"))
  expect lines(tab).has("Splint the little spruce | Spruce | 3.9 seconds")
  expect tab.count(entry("Reach for the strap")) == 1
  tab.click("Reach for the strap")
  expect tab.count(entry("Splint the little spruce")) == 0
  expect tab.count(entry("Reach for the strap")) == 0
  expect aiming(tab) == ["The landing", "Let 3.4 seconds pass"]
  tab.click("Let 3.4 seconds pass")
  expect on_stage(tab) == "He lands at 70 meters, one knee bent, as if it were easy."
}

test "a choice that puts the landing off drops the aim, and taking it back doesn't restore that" {
  tab = open_tab("/")
  pass(tab, "a blink")
  tab.click("Reach for the strap")
  go_to(tab, "Lean out over the tips", "0.6 seconds")
  tab.type("Gap", "10")
  tab.click(entry("The landing"))
  expect aiming(tab) == ["The landing", "Let 2.8 seconds pass"]
  tab.click("Lean out over the tips")
  expect aiming(tab) == ["Let 1 minute pass"]
  expect lines(tab).has("The landing | Flight | 3.3 seconds")
  expect not tab.texts(css(".entry .gap")).has("2.8 seconds")
  tab.click("Let it be")
  expect aiming(tab) == ["Let 1 minute pass"]
}

type Step = shorter | longer | arrow_key | new_panel | start_over | reload

test "the ruler, its buttons, a new panel, starting over and a reload each drop the aim" {
  set_time_limit(2m)

  // The ruler is at a blink, so "Shorter" can't move it. The entry is listed after each step too.
  tab = open_story("100")
  tab.type("Gap", "0")
  tab.click(entry("Reach for the strap"))
  expect aiming(tab) == ["Reach for the strap", "Let a blink pass"]
  step = each(Step.all)
  match step {
    :shorter => tab.click("Shorter")
    :longer => tab.click("Longer")
    :arrow_key => tab.press_in("Gap", "right")
    :new_panel => tab.click("Let a blink pass")
    :start_over => {
      tab.click("Start over")
      tab.click("Throw it away")
    }
    :reload => tab.reload()
  }

  expect tab.count(entry("Reach for the strap")) == 1
  expect aiming(tab) == match step {
    :shorter | :new_panel => ["Let a blink pass"]
    :longer | :arrow_key => ["Let 0.2 seconds pass"]
    :start_over | :reload => ["Let 0.5 seconds pass"]
  }
}

test "another tab's choices and panels count, even while this one is hidden" {
  set_time_limit(2m)

  is_hidden = each(false, true)
  (tab, other) = (open_story("100"), open_tab("/"))
  for (name, moves, is_kept) in [
    ("The landing", ["Reach for the strap", "Let it be"], true),
    ("Splint the little spruce", ["Reach for the strap", "Let it be"], false),
    ("Reach for the strap", ["Hum the old waltz", "Let 0.5 seconds pass"], false),
  ] {
    click_afresh(tab, entry(name))
    aimed = aiming(tab)
    if is_hidden { tab.hide() }
    for move in moves {
      other.click(move)
      wait(50ms)
    }

    if is_hidden { tab.show() }
    expect aimed.size == 2 and tab.count(entry(name)) == 1
    expect aiming(tab) == if is_kept { aimed } else { ["Let 0.5 seconds pass"] }
  }
}

test "an aim isn't let fly at a story that another tab has changed unheard" {
  tab = open_story("100-reach_for_strap.600")
  tab.click(entry("The landing"))
  tab.store(:local, "story", `"100-reach_for_strap.600-lean"`, is_heard: false)
  tab.click("Let 2.8 seconds pass")
  wait(1s)
  expect age(tab) == "0.7 seconds" and aiming(tab) == ["Let 0.5 seconds pass"]
}

// Whether a box is between these two heights, to the nearest pixel.
fn is_between(box: BoundingBox, top: F64, bottom: F64) -> Bool {
  top - 1.0 <= box.y and box.y + box.height <= bottom + 1.0
}

fn is_aim_in_view(tab: BrowserTab, window_height: F64) -> Bool {
  box = tab.bounding_box(css(".entries"))
  is_between(
    tab.bounding_box(css(".entry:has(input:checked)")),
    max(box.y, 0.0),
    min(box.y + box.height, window_height),
  )
}

test "the arrow keys bring each entry into view, and Tab and Enter then let its gap pass" {
  set_time_limit(3m)

  tab = open_story("100")
  tab.resize(each(320, 1400), 900)
  tab.focus("Let it be")
  tab.press("tab")
  tab.press(each("space", "enter"))
  for place, name in tab.texts(css(".entry .name")) {
    if place > 0 { tab.press("down") }
    expect aiming(tab)[0] == name and is_aim_in_view(tab, 900)
  }

  expect age(tab) == "0.1 seconds"
  tab.press("tab")
  tab.press("enter")
  expect age(tab) == "18 years"
}

test "on the narrowest phone each entry can be tapped, fits, and leaves the list where it was" {
  set_time_limit(3m)

  tab = open_blank_tab()
  tab.add_touch_screen()
  tab.resize(320, 640)
  tab.store(:local, "story", `"100"`)
  tab.visit("/")
  distance = tab.bounding_box(css(".entries")).y - tab.bounding_box(css("#stage")).y
  for name in tab.texts(css(".entry .name")) {
    // Scrolling puts each entry where the last was, so without a pause this would be a double tap.
    wait(600ms)
    tab.tap(entry(name))
    expect aiming(tab)[0] == name and not tab.overflows_horizontally(css("html, .entries"))
    expect tab.bounding_box(css(".entries")).y - tab.bounding_box(css("#stage")).y == distance
  }
}

test "at 1400 by 900 the list, the button and the panel are all in view together" {
  set_time_limit(2m)

  // The second has three rows of choices, and a full "Meanwhile".
  tab = open_story(each("", "1100"))
  tab.resize(1400, 900)
  list = tab.bounding_box(css(".entries"))
  for name in ["The landing", "A wedding", "Replace a rotten plank"] {
    click_afresh(tab, entry(name))
    expect is_aim_in_view(tab, 900) and tab.bounding_box(css(".entries")) == list
    for part in ["#stage", ".entries", ".ruler", ".go .primary", ".outlook"] {
      expect is_between(tab.bounding_box(css(part)), 0, 900)
    }
  }
}
