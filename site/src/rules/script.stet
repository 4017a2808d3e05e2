// A story as a line of text, to save or to put in a link, as in "100-grin.5000.end". It holds only
// the reader's moves, and is read by playing them again, so no text can make a story that breaks
// the rules.
import ./choices { Choice }
import ./clock { Gap }
import ./story { Story }

pub fn write(story: Story) -> Text {
  var moves = story.panels[1..].map(panel => {
    if panel.choice is some(choice) { "{panel.gap}-{choice.name}" } else { "{panel.gap}" }
  })

  if story.is_finished { moves.push("end") }
  moves.join(".")
}

pub fn replay(script: Str) -> Story? {
  var story = Story()
  if script.is_empty() { return story }
  for move in script.split('.') {
    is_allowed = if move == "end" { story.finish() } else { try play(edit story, move) }
    if not is_allowed { return none }
  }

  story
}

// Returns whether the story allows the move, or none if it isn't a move at all.
fn play(edit story: Story, move: Str) -> Bool? {
  (gap, choice) = move.cut('-')
  if not story.jump(try Gap.of(try gap.to_int())) { return false }
  name = choice else return true
  story.choose(try Choice.from_name(name))
}
