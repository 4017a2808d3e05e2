import test_tabs { BrowserTab, css, open_tab, role, wait }
import ./reader { age, entry, open_phone, pass, wedding }
import ./rules/clock { gap_name, gaps }

with test_tabs

test "the gutter slides past with the gap's name in it" {
  tab = open_tab("/")
  tab.click("Let 0.5 seconds pass")
  expect tab.texts(css(".behind .gutter")) == ["0.5 seconds"]
  wait(1s)
  expect tab.count(css(".behind")) == 0
}

test "the panel that slides away is the one that was on the stage" {
  tab = open_tab("/")
  pass(tab, "a blink")
  tab.click("Let a blink pass")
  expect tab.attribute(css(".behind canvas"), "aria-label")
    == "The strap on his left boot slips one hole."
}

test "a double click spends only one panel" {
  tab = open_tab("/")
  tab.double_click("Let 0.5 seconds pass")
  wait(1s)
  expect age(tab) == "0.5 seconds" and tab.is_visible("11 panels left")
}

test "a stray click on Finish doesn't cost the last panel its choice" {
  tab = open_tab("/")
  tab.store(:local, "story", "\"{"100.".repeat(10)}100\"")
  tab.click("Let 0.5 seconds pass")
  tab.click("Finish the strip")
  wait(1s)
  expect tab.is_visible("Shout something")
}

test "a screen reader is told of each new panel" {
  tab = open_tab("/")
  pass(tab, "a blink")
  expect tab.texts(css("main [role=status]")) == ["The strap on his left boot slips one hole."]
}

test "holding Enter on the ruler spends only one panel" {
  tab = open_tab("/")
  tab.focus("Gap")
  tab.key_down("enter")
  wait(1s)
  tab.key_repeat("enter")
  tab.key_up("enter")
  expect age(tab) == "0.5 seconds"
}

test "no key that's held, on any control that lets time pass, spends a second panel" {
  (control, key) =
    each(("Gap", "enter"), ("Let 0.5 seconds pass", "enter"), ("Let 0.5 seconds pass", "space"))
  tab = open_tab("/")
  tab.focus(control)
  tab.key_down(key)
  for _ in 0..8 {
    wait(250ms)
    tab.key_repeat(key)
  }

  tab.key_up(key)
  expect tab.is_visible("11 panels left")
}

// Most systems take two clicks for a double click if they're less than half a second apart.
test "the slowest double click spends only one panel, whatever the gap" {
  set_time_limit(2m)

  gap = each(gaps)
  tab = open_tab("/")
  tab.type("Gap", "{gaps.find(gap) else panic("it's one of the gaps")}")
  tab.click("Let {gap_name(gap)} pass")
  wait(499ms)
  tab.click("Let {gap_name(gap)} pass")
  expect tab.is_visible("11 panels left")
}

test "an aimed gap slides past in round figures, for as long as its own length calls for" {
  tab = open_tab("/")
  tab.click(entry("A wedding"))
  tab.double_click("Let about 3 years pass")
  wait(800ms)
  expect tab.texts(css(".behind .gutter")) == ["about 3 years"]
  wait(200ms)
  expect tab.count(css(".behind")) == 0 and age(tab) == "3 years, 130 days"
}

// The caption is in the panel's top quarter. Positions are rounded to a pixel.
fn expect_panel_in_view(tab: BrowserTab, window_height: Int) {
  (panel, room) = (tab.bounding_box(css("#stage > canvas")), F64(window_height))
  wanted = if panel.height <= room { panel.height } else { panel.height / 4.0 }
  expect panel.y > -1.0 and panel.y + wanted < room + 1.0
}

test "on a phone that's held sideways, a new panel's caption is in view" {
  (width, height) = each((844, 390), (667, 375))
  tab = open_phone(width, height)
  tab.visit("/")
  tab.tap("Let 0.5 seconds pass")
  wait(1s)
  expect_panel_in_view(tab, height)
}

test "on a phone, starting over brings the whole takeoff into view" {
  tab = open_phone(390, 700)
  tab.visit("/")
  pass(tab, "0.5 seconds")
  tab.tap("Start over")
  wait(1s)
  tab.tap("Throw it away")
  wait(1s)
  expect age(tab) == "0 seconds"
  expect_panel_in_view(tab, 700)
}

// A story, an address, and the buttons there that bring another panel onto the stage.
data Arrival { moves: Text, address: Text = "/", buttons: List<Text> }

const finished = "100.".repeat(12) + "end"
const play_on = "Play on from here, panel 12"

const arrivals: List<Arrival> = [
  Arrival { moves: "", buttons: ["Let 0.5 seconds pass"] },
  Arrival { moves: "100.".repeat(10) + "100", buttons: ["Let 0.5 seconds pass"] },
  Arrival { moves: "100", buttons: ["Start over", "Throw it away"] },
  Arrival { moves: finished, buttons: ["Start another"] },
  Arrival { moves: finished, buttons: [play_on] },
  Arrival { moves: "", address: wedding, buttons: [play_on] },
  Arrival { moves: "500", address: wedding, buttons: [play_on, "Throw it away"] },
  Arrival { moves: finished, address: wedding, buttons: ["Make your own"] },
  Arrival { moves: "500", address: wedding, buttons: ["Make your own"] },
]

test "however a panel arrives, its caption is in view, and all of it if it fits" {
  set_time_limit(5m)

  // The panel is far too tall for the first two, and only just fits the next two.
  (width, height) = each((844, 390), (568, 200), (667, 474), (1366, 480), (390, 700))
  tab = open_phone(width, height)
  for arrival in arrivals {
    tab.store(:local, "story", "\"{arrival.moves}\"", is_heard: false)
    tab.visit(arrival.address)
    for button in arrival.buttons {
      tab.tap(button)
      wait(1s)
    }

    expect_panel_in_view(tab, height)
  }
}

test "another tab's panel doesn't scroll this one" {
  (tab, other) = (open_tab("/"), open_tab("/"))
  tab.resize(390, 700)
  tab.hover("Longer")
  pass(other, "a blink")
  expect age(tab) == "0.1 seconds" and tab.bounding_box(css("#stage")).y < -100.0
}
