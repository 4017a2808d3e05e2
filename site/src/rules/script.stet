// A story as a line of text, to save or to put in a link, as in "100-grin.5000.end". It holds only
// the reader's moves, and is read by playing them again, so no text can make a story that breaks
// the rules.
import ./choices { Choice }
import ./clock { Gap }
import ./story { Panel, Story, is_made_from }

spec fn spelled(panel: Panel) -> [u8] {
  if panel.choice is some(choice) {
    signed_decimal(panel.gap) + "-" + choice.name
  } else {
    signed_decimal(panel.gap)
  }
}

// Whether a script has a move for each panel after the first, and then "end" if it's finished.
pub spec fn is_script_of(script: Str, story: Story) -> Bool {
  spec moves = script.parts('.')
  spec jumps = story.panels.size - 1
  if jumps == 0 { return script.is_empty() }
  moves.size == jumps + (if story.is_finished { 1 } else { 0 })
    and (every i in 0..jumps { moves[i] == spelled(story.panels[i + 1]) })
    and if story.is_finished { moves[jumps] == "end" }
}

// The page keeps only the script, so this is what carries the claims on Story to the reader.
pub proof fn a_story_reads_back_as_itself(story: Story) { claim replay(write(story)) == story }

pub fn write(story: Story) -> Text {
  claim never panics
  claim is_script_of(result, story)

  var moves = story.panels[1..].map(write_move)
  if story.is_finished { moves.push("end") }
  proof joined_moves_split(moves)
  moves.join(".")
}

fn write_move(panel: Panel) -> Text {
  claim result == spelled(panel) and not result.has('.')

  if panel.choice is some(choice) { "{panel.gap}-{choice.name}" } else { "{panel.gap}" }
}

pub fn replay(script: Str) -> Story? {
  // Anyone can write a link.
  claim never panics
  claim every written: Story {
    if is_script_of(script, written) { result == written }
  }

  var story = Story()
  if script.is_empty() { return story }
  for at, move in script.split('.').list() {
    invariant every written: Story {
      if is_script_of(script, written) {
        story.panels == written.panels[..min(at + 1, written.panels.size)]
          and story.is_finished == (at == written.panels.size)
      }
    }

    is_allowed = if move == "end" { story.finish() } else { play(edit story, try read_move(move)) }
    if not is_allowed { return none }
  }

  story
}

data Move { gap: Gap, choice: Choice? }

fn read_move(move: Str) -> Move? {
  claim every panel: Panel {
    if move == spelled(panel) and Gap.of(panel.gap) is some(gap) {
      result == Move { gap, choice: panel.choice }
    }
  } by {
    a_move_reads_back(panel)
  }

  (digits, choice) = move.cut('-')
  gap = try Gap.of(try digits.to_int())
  name = choice else return Move { gap, choice: none }
  Move { gap, choice: try Choice.from_name(name) }
}

// Returns whether the story allows the move.
fn play(edit story: Story, move: Move) -> Bool {
  claim every panel: Panel {
    if panel.gap == move.gap
        and panel.choice == move.choice
        and old story.panels.size < 13
        and is_made_from((old story).latest(), panel) {
      result and story.panels == old story.panels + [panel] and not story.is_finished
    }
  }

  story.jump(move.gap) and story.choose(move.choice)
}

proof fn joined_moves_split(moves: [Text]) {
  require every move in moves { not move.has('.') }
  claim if moves.size > 0 {
    moves.join(".").parts('.').size == moves.size
      and every i in 0..moves.size { moves.join(".").parts('.')[i] == moves[i] }
  }

  if moves.size <= 1 { return }
  last = moves.size - 1
  joined_moves_split(moves[..last])
}

proof fn a_move_reads_back(panel: Panel) {
  require panel.gap >= 0

  spec gap = spelled(panel).cut('-').0
  spec name = spelled(panel).cut('-').1
  claim parsed_int(gap) == panel.gap
  claim if panel.choice is some(choice) {
    name == some(choice.name.bytes) and Choice.from_name(choice.name) == choice
  } else {
    name is none
  }

  if panel.choice is some(choice) { cut_join(signed_decimal(panel.gap), '-', choice.name) }
}
