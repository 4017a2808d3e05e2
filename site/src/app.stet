import router
import widgets/dialog
import widgets/toasts
import ./desk
import ./double_click { guard_against_double_clicks }
import ./reading { Reading }
import ./rules/clock
import ./rules/script
import ./rules/story { Story, goes_on_from, most_panels }
import ./shelf { Shelf }
import ./workbench { Workbench }

// No handler loses a panel of the reader's story, unless that very story is safe on the shelf or
// the reader has agreed to it.
claim before desk.save(seen, next) {
  goes_on_from(seen, next)
    or desk.shelve(seen) returned true
    or desk.agrees_to_lose(seen) returned true
}

// Nothing writes to storage by another way.
claim never uses Storage.set except [desk.save, desk.shelve]

// A link can carry a finished strip. Reading it leaves the reader's own story as it was.
live link = router.query("strip")
live linked_story = finished_story(@link else "")

fn finished_story(text: Str) -> Story? {
  story = try script.replay(text)
  if story.is_finished { story } else { none }
}

view Page() {
  <div class="page light" on.mount={guard_against_double_clicks()}>
    <header>
      <h1>"The Gap " <span>"Between"</span> " Panels"</h1>
      if @linked_story is none and not desk.story.is_finished { <Progress/> }
    </header>
    if @linked_story is some(story) {
      <Reading story={story}>
        <button class="primary" on.click={await desk.make_own()}>"Make your own"</button>
      </Reading>
    } else {
      if @link is not none {
        <p class="alert" role="alert">
          "That link doesn't hold a whole strip, so here is your own."
        </p>
      }
      if desk.is_story_damaged {
        <p class="alert" role="alert">"Your saved story couldn't be read, so here is a new one."</p>
      }
      if desk.story.is_finished {
        <Reading story={desk.story}>
          <button class="primary" on.click={await desk.start_again()}>"Start another"</button>
        </Reading>
      } else {
        <Workbench/>
      }
    }
    <Shelf/>
    <dialog.ConfirmDialog/>
    <toasts.ToastList/>
  </div>
}

view Progress() {
  <dl class="progress">
    <div>
      <dt>"Age of the story"</dt>
      <dd class="age">{clock.exactly(desk.story.age())}</dd>
    </div>
    <div>
      <dt>"{desk.story.panels_left().with_noun("panel", "panels")} left"</dt>
      <dd class="pips" aria-hidden="true">
        for index in 0..most_panels { <i class.spent={index < desk.story.panels.size}></i> }
      </dd>
    </div>
  </dl>
}
