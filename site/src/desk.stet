// The story that the reader is making, the gap that they have in mind, and their finished strips.
import json { Json }
import router
import storage
import widgets/dialog
import widgets/toasts
import ./rules/aim { Aim }
import ./rules/choices { Choice }
import ./rules/clock { Gap, gaps, share_of_ruler }
import ./rules/entries { Entry }
import ./rules/script
import ./rules/story { Story }

// Half a second, which is in time for most of what can be done in the air.
const first_rung = 3

data SavedShelf { scripts: List<Text> = [] }
SavedShelf is Json

// A slot keeps a copy of text that it can't read, so a script that won't replay counts as that.
fn read_script(saved: Str) -> Text? {
  script.write(try script.replay(try json.try_decode<Text>(saved)))
}

// A shelf is saved only with a strip on it, so one that reads as empty has been damaged.
fn read_shelf(saved: Str) -> SavedShelf? {
  found = try json.try_decode<SavedShelf>(saved)
  if found.scripts.is_empty() { none } else { found }
}

live saved_story = storage.slot<Text>("story", "", from_text: read_script)
live saved_shelf = storage.slot("shelf", SavedShelf {}, from_text: read_shelf)

pub live story = script.replay(@saved_story.value) else panic("the slot's script always replays")
pub live is_story_damaged = @saved_story.is_unreadable

// The newest is first.
pub live shelf = @saved_shelf.value.scripts.reversed().filter_map(text => script.replay(text))

pub live is_shelf_damaged =
  @saved_shelf.is_unreadable or @shelf.size < @saved_shelf.value.scripts.size

// A position in the list of gaps.
pub var rung = first_rung

var aim: Aim? = none
pub live aimed_at = @aim?.entry_in(@story)
pub live gap = @aimed_at?.gap else gaps[@rung]

pub fn set_rung(rung: Int) {
  @rung = rung.clamp(0, gaps.size - 1)
  @aim = none
}

pub fn aim_at(entry: Entry) { @aim = Aim { story: @story, entry } }

// Whichever tab's move took the aim away, it doesn't come back when that choice is changed again.
task forget_lost_aim {
  run while @aim is not none and @aimed_at is none

  @aim = none
}

// Saves `next` only in place of `seen`. If another tab has moved on, as it may have while this one
// was asleep or asking a question, the move is dropped, and this tab catches up.
pub fn save(seen: Story, next: Story) {
  (seen_script, next_script) = (script.write(seen), script.write(next))
  @saved_story.change(saved => if saved == seen_script { saved = next_script })
}

// Makes a move, and saves the story if it allowed that.
fn make_move(move: fn(edit Story) -> Bool) {
  seen = copy @story
  var next = copy seen
  if move(edit next) { save(seen, next) }
}

pub fn choose(choice: Choice?) { make_move((edit story) => story.choose(choice)) }

// Even the shortest slide outlasts a slow double click.
pub fn slide_time(gap: Gap) -> Duration {
  Duration.from_ms((500.0 + 450.0 * share_of_ruler(gap)).to_int_clamped())
}

fn show_stage() { Window.scroll_into_view("stage-view") }

// This runs for as long as the panels slide. A spent panel can't be had back, so a double click
// mustn't spend two.
pub action jump() {
  skip if running

  // The new panel drops any aim, and so changes the gap.
  passing = @gap
  make_move((edit story) => story.jump(passing))
  show_stage()
  await sleep(slide_time(passing))
}

// The Finish button appears where the last gap's button was, so it too waits for the slide.
pub fn finish() {
  if jump.running { return }
  make_move((edit story) => story.finish())
  if @story.is_finished { _ = shelve(@story) }
}

// Returns whether the shelf has been saved with the strip on it.
pub fn shelve(story: Story) -> Bool {
  text = script.write(story)
  @saved_shelf.change(it => if not it.scripts.has(text) { it.scripts.push(text) })
  not @saved_shelf.has_failed
}

// To a reader who is playing on, "this strip" would mean the one on the screen, and not their own.
pub fn agrees_to_lose(story: Story, is_playing_on: Bool = false) -> Bool {
  (question, detail, decline) = if story.is_finished {
    (
      "Throw your finished strip away?",
      "This browser wouldn't keep it. You can still save it as a picture, or copy its link.",
      "Keep it",
    )
  } else if is_playing_on {
    (
      "Throw your unfinished strip away?",
      "You have a strip of your own under way, and playing on from this one takes its place.",
      "Keep it",
    )
  } else {
    (
      "Throw this strip away?",
      "Time only moves forward, but Arvid can always jump again.",
      "Keep going",
    )
  }

  await dialog.confirm(
    question,
    detail: detail,
    accept: "Throw it away",
    decline: decline,
    is_destructive: true,
  )
}

// A finished strip is shelved again here, since that may have failed when it was finished.
pub fn start_again() {
  seen = copy @story
  is_kept = seen.is_finished and shelve(seen)
  if is_kept or await agrees_to_lose(seen) {
    save(seen, Story())
    set_rung(first_rung)
    show_stage()
  }
}

// Shows the reader's own story in place of the link at `address`. Back and Forward count as a no to
// a question, so the reader may have left that link already.
fn leave_link(address: Str) {
  if router.url == address and router.query("strip") is not none { router.push("?") }
}

pub fn make_own() {
  address = copy router.url
  if @story.is_finished { await start_again() }
  leave_link(address)
  await next_draw()
  show_stage()
}

// Makes a finished strip the reader's own story, up to and including the panel at `index`.
pub action play_on(strip: Story, index: Int) {
  skip if running

  (seen, next, address) = (copy @story, strip.up_to(index), copy router.url)
  is_kept = seen.leads_to(next) or (seen.is_finished and shelve(seen))
  if not (is_kept or await agrees_to_lose(seen, is_playing_on: true)) {
    // The reader has been told that they can still save their strip, and its buttons are with it.
    if seen.is_finished { leave_link(address) }
    return
  }

  save(seen, next)

  // A link's page doesn't show the reader's story, so they wouldn't see this tab catch up.
  if @story != next {
    toasts.show("Your own story has changed in another tab, so it wasn't replaced.")
    return
  }

  set_rung(first_rung)
  jump.stop()
  leave_link(address)
  await next_draw()
  Window.focus("stage")
  show_stage()
}
