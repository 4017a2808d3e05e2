import test_tabs { BrowserTab, css, open_blank_tab, open_tab, wait }
import ./reader { age, aiming, entry, open_phone, pass, scroll_to, wedding }

with test_tabs

// Clicks a target's middle, and then whatever is at that spot after a pause.
fn click_twice(tab: BrowserTab, target: Str, pause: Duration) {
  tab.hover(target)
  for time in [pause, 1s] {
    tab.pointer_down()
    tab.pointer_up()
    wait(time)
  }
}

test "on a scrolled page, a double click on the main button doesn't move the ruler" {
  tab = open_tab("/")
  tab.resize(1366, 650)
  tab.scroll_by(css("h1"), 0, 200)
  tab.click(entry("A boot strap"))
  click_twice(tab, "Let a blink pass", each(120ms, 400ms, 500ms))
  expect age(tab) == "0.1 seconds" and tab.is_visible("11 panels left")
  expect tab.is_checked("Let it be") and aiming(tab) == ["Let 0.5 seconds pass"]
}

test "a double click on the answer to a question doesn't move the ruler behind it" {
  tab = open_tab("/")
  tab.resize(1000, 700)
  pass(tab, "0.5 seconds")
  tab.visit(wedding)
  tab.click("Play on from here, panel 3")
  wait(1s)
  click_twice(tab, "Throw it away", each(120ms, 400ms, 500ms))
  expect aiming(tab) == ["Let 0.5 seconds pass"] and tab.is_focused(css("#stage"))
}

test "two quick clicks on Shorter or Longer take two steps" {
  (button, gap) = each(("Shorter", "0.2 seconds"), ("Longer", "2 seconds"))
  tab = open_tab("/")
  click_twice(tab, button, 120ms)
  expect aiming(tab) == ["Let {gap} pass"]
}

test "a quick click somewhere else counts, and so do the keys, and the same spot a little later" {
  tab = open_tab("/")
  tab.resize(1366, 650)
  tab.scroll_by(css("h1"), 0, 200)
  button = tab.bounding_box("Let 0.5 seconds pass")
  (x, y) = (button.x + button.width / 2.0, button.y + button.height / 2.0)
  press_at(tab, x, y, :mouse)
  press_at(tab, x, y, :mouse)
  tab.press_in("Longer", "enter")
  expect aiming(tab) == ["Let 1 second pass"]
  wait(600ms)
  press_at(tab, x, y, :mouse)
  tab.click("Hum the old waltz")
  expect aiming(tab) == ["Let 1 hour pass"] and tab.is_checked("Hum the old waltz")
}

type Pointer = mouse | finger

// Presses whatever is at a point of the window.
fn press_at(tab: BrowserTab, x: F64, y: F64, pointer: Pointer, held: Duration = 0s) {
  page = css(if tab.count(css("dialog")) > 0 { "dialog" } else { "html" })
  corner = tab.bounding_box(page)
  if pointer == :finger {
    tab.finger_down(page, x - corner.x, y - corner.y)
    wait(held)
    tab.finger_up()
  } else {
    tab.point_at(page, x - corner.x, y - corner.y)
    tab.pointer_down()
    wait(held)
    tab.pointer_up()
  }
}

// A button that changes the page, in a story and at an address. `opener` brings up its question.
data Scene { moves: Text, address: Text = "/", opener: Text? = none, button: Text }

const twelve = "100.".repeat(11) + "100"
const play_on = "Play on from here, panel 3"

const scenes: List<Scene> = [
  Scene { moves: "100", button: "Let 0.5 seconds pass" },
  Scene { moves: "100.".repeat(10) + "100", button: "Let 0.5 seconds pass" },
  Scene { moves: twelve, button: "Finish the strip" },
  Scene { moves: "{twelve}.end", button: "Start another" },
  Scene { moves: "100", button: "Start over" },
  Scene { moves: "100", opener: "Start over", button: "Keep going" },
  Scene { moves: "100", opener: "Start over", button: "Throw it away" },
  Scene { moves: "100", button: "Still in the Air" },
  Scene { moves: "100", address: wedding, button: "Make your own" },
  Scene { moves: "100", address: wedding, button: play_on },
  Scene { moves: "500", address: wedding, opener: play_on, button: "Keep it" },
  Scene { moves: "500", address: wedding, opener: play_on, button: "Throw it away" },
]

// All that a reader is left with after one click or two, with the page scrolled to `height`.
fn outcome(
  tab: BrowserTab,
  scene: Scene,
  height: F64,
  pointer: Pointer,
  clicks: Int,
) -> List<Text> {
  tab.store(:local, "story", "\"{scene.moves}\"", is_heard: false)
  tab.store(:local, "shelf", `{"scripts":["` + "200.".repeat(12) + `end"]}`, is_heard: false)
  tab.visit(scene.address)
  scroll_to(tab, scene.opener else scene.button, height)
  if scene.opener is some(opener) {
    tab.click(opener)
    wait(1s)
  }

  box = tab.bounding_box(scene.button)
  (x, y) = (box.x + box.width / 2.0, box.y + box.height / 2.0)
  press_at(tab, x, y, pointer)
  if clicks == 2 {
    // This is as late as can be, a little off, and slow to let go.
    wait(500ms)
    press_at(tab, x + if pointer == :finger { 12.0 } else { 3.0 }, y, pointer, held: 200ms)
  }

  wait(1s)
  focus = ["#stage", "#title", "button", "input"].map(part => tab.count(css("{part}:focus")))
  [tab.screen(), tab.stored(:local, "story") else ""] + focus.map(count => "{count}")
}

test "on any button that changes the page, a double click does just what one click does" {
  set_time_limit(5m)

  (pointer, scene) = (each(Pointer.all), each(scenes))
  tab = if pointer == :finger { open_phone(390, 700) } else { open_blank_tab() }
  if pointer == :mouse { tab.resize(1366, 650) }
  once = outcome(tab, scene, 300, pointer, 1)
  for height in [300.0, 590.0] { expect outcome(tab, scene, height, pointer, 2) == once }
}
