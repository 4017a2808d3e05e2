// The story that the reader is making, and the gap that they have in mind.
import ./rules/choices { Choice }
import ./rules/clock { gaps }
import ./rules/story { Story }

pub var story = Story()

// A position in the list of gaps.
pub var rung = 3
pub live gap = gaps[@rung]

pub fn set_rung(rung: Int) { @rung = rung.clamp(0, gaps.size - 1) }

pub fn choose(choice: Choice?) { _ = @story.choose(choice) }

pub fn jump() { _ = @story.jump(@gap) }
