// What a reader does and sees, for the page tests.
import test_tabs { BrowserTab, css, open_blank_tab, wait }
import ./rules/clock

pub const courtship =
  "100-reach_for_strap.100-find_liv.3800-ask_to_dance.21596000-long_way_home.40154400000-propose"

pub const wedding = "/?strip={courtship}.65664000000.100.100.100.100.100.100.end"

// A touch screen of this size, with no page yet.
pub fn open_phone(width: Int, height: Int) -> BrowserTab {
  tab = open_blank_tab()
  tab.add_touch_screen()
  tab.resize(width, height)
  tab
}

// Scrolls the page to have the target this far down the window, or as near as the page allows.
pub fn scroll_to(tab: BrowserTab, target: Str, y: F64) {
  tab.hover(css("h1"))
  tab.scroll_by(css("h1"), 0, tab.bounding_box(target).y - y)
  wait(1s)
}

// Picks the gap that has this name, and lets it pass.
pub fn pass(tab: BrowserTab, name: Str) {
  rung = clock.gaps.find_where(gap => clock.gap_name(gap) == name) else panic("there's no such gap")
  tab.type("Gap", "{rung}")
  tab.click("Let {name} pass")
  wait(1s)
}

pub fn entry(name: Str) -> Text { css(".entry .name", text: name) }

// A click scrolls its target into view, which may put it just where the last one was. Without the
// pause, the two would be a double click.
pub fn click_afresh(tab: BrowserTab, target: Str) {
  wait(600ms)
  tab.click(target)
}

// Aims at an entry of "Coming up", and presses the button, which has to name this gap.
pub fn go_to(tab: BrowserTab, name: Str, gap: Str) {
  tab.click(entry(name))
  tab.click("Let {gap} pass")
  wait(1s)
}

// The name of the entry that's aimed at, if any, and what the main button says.
pub fn aiming(tab: BrowserTab) -> List<Text> {
  tab.texts(css(".entry:has(input:checked) .name")) + tab.texts(css(".go .primary"))
}

pub fn on_stage(tab: BrowserTab) -> Text {
  tab.attribute(css("#stage > canvas"), "aria-label") else panic("the stage has no label")
}

pub fn age(tab: BrowserTab) -> Text { tab.texts(css(".age")).join("") }

pub fn finish_strip(tab: BrowserTab) {
  tab.click("Finish the strip")
  wait(1s)
}
