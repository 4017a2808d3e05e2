// What else happened in the latest gap, which the panel had no room for.
import ./rules/changes { unseen }
import ./rules/events { Event }
import ./rules/story { Story }
import ./words/captions { event_caption }

pub view Meanwhile(story: Story) {
  [.., earlier, latest] = story.panels else return
  events = unseen(earlier.world, latest.world)

  <section class="meanwhile" key={story.panels.size}>
    <h2>"Meanwhile, in the gap"</h2>
    if events.greatest.is_empty() { <p>"Nothing else worth a panel."</p> }
    <Events events={events.greatest}/>
    if not events.others.is_empty() {
      <details>
        <summary>"and {events.others.size.with_noun("smaller thing", "smaller things")}"</summary>
        <Events events={events.others}/>
      </details>
    }
  </section>
}

view Events(events: [Event]) {
  <ul>
    for event in events {
      <li data-thread={event.thread.name}>{event_caption(event)}</li>
    }
  </ul>
}
