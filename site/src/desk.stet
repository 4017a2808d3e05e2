// The story that the reader is making, and the gap that they have in mind.
import ./rules/choices { Choice }
import ./rules/clock { gaps }
import ./rules/story { Story }

// Half a second, which is in time for most of what can be done in the air.
const first_rung = 3

pub var story = Story()

// A position in the list of gaps.
pub var rung = first_rung
pub live gap = gaps[@rung]

pub fn set_rung(rung: Int) { @rung = rung.clamp(0, gaps.size - 1) }

pub fn choose(choice: Choice?) { _ = @story.choose(choice) }

pub fn jump() { _ = @story.jump(@gap) }

pub fn finish() { _ = @story.finish() }

pub fn start_again() {
  @story = Story()
  @rung = first_rung
}
