// The strips that have been finished in this browser.
import ./desk
import ./rules/changes { Change }
import ./rules/clock { roughly }
import ./rules/events { Event }
import ./rules/script
import ./words/ending

live shown = Set.of(desk.shelf.flat_map(story => story.panels.map(panel => panel.shown)))
live moments_seen = Event.all.count(event => @shown.has(Change.event(event)))

pub view Shelf() {
  if desk.shelf.is_empty() and not desk.is_shelf_damaged { return }

  <section class="shelf">
    <h2>"Your finished strips"</h2>
    if desk.is_shelf_damaged {
      <p class="alert">"Some of them couldn't be read, and aren't listed."</p>
    }
    <p>"Between them they show {@moments_seen} of the {Event.all.size} things that can happen."</p>
    <ul>
      for place, story in desk.shelf key place {
        <li>
          <a href="?strip={script.write(story)}">{ending.title(story)}</a>
          " ({roughly(story.age())})"
        </li>
      }
    </ul>
  </section>
}
