// The moment that a reader has picked from "Coming up", and how long it stays picked.
import ./entries { Entry, coming_up }
import ./story { Story }

// `story` is as it stood when the entry was pressed.
pub data Aim { story: Story, entry: Entry }

// Whether two stories differ in nothing but their latest choice.
fn are_in_one_panel(one: Story, other: Story) -> Bool {
  one.panels[..one.panels.size - 1] == other.panels[..other.panels.size - 1]
    and one.latest().gap == other.latest().gap
}

// The entry that's aimed at in the story as it is now. A change of choice may have given that
// moment another outcome, or taken it away.
pub fn Aim.entry_in(self, story: Story) -> Entry? {
  spec is_listed = any entry in coming_up(story) {
    entry.name() == @entry.name() and entry.gap == @entry.gap
  }

  claim (result is not none) == (are_in_one_panel(@story, story) and is_listed)
  claim if result is some(found) {
    coming_up(story).has(found) and found.name() == @entry.name() and found.gap == @entry.gap
  }

  // No aim outlasts its panel.
  claim if story.panels.size != @story.panels.size or story.age() != @story.age() { result is none }

  if not are_in_one_panel(@story, story) { return none }
  coming_up(story).first_where(entry => entry.gap == @entry.gap and entry.name() == @entry.name())
}
