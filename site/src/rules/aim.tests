import ./clock { year }
import ./entries { Target }
import ./script

// What's aimed at in the second story, after an entry of the first has been pressed.
fn followed(name: Str, before: Str, after: Str) -> Target? {
  story = script.replay(before) else panic("those moves aren't allowed")
  entry = coming_up(story).first_where(entry => entry.name() == name) else panic("it isn't listed")
  later = script.replay(after) else panic("those moves aren't allowed")
  Aim { story, entry }.entry_in(later)?.target
}

test "an aim follows its moment to another outcome, even in another lane" {
  expect followed("The landing", "100", "100") == :event(:crashes)
  expect followed("The landing", "100", "100-reach_for_strap") == :event(:lands)
  coached = "{15 * year}-coach_tove.{5 * year}"
  expect followed("Tove's turn", coached, coached) == :event(:tove_falls)
  expect followed("Tove's turn", coached, "{coached}-check_straps") == :event(:tove_flies)
}

test "an aim is lost if its entry goes, or keeps its name but not its gap" {
  expect followed("Splint the little spruce", "100", "100-reach_for_strap") is none
  strapped = "100-reach_for_strap.600"
  expect followed("The landing", strapped, "{strapped}-lean") is none
}

test "an aim is lost in any other panel, even if that lists the same name and gap" {
  expect followed("Reach for the strap", "100", each("", "100.100", "200")) is none
  expect followed("The landing", "100.200", "200.100") is none
}
