// The list of moments that the next panel can be aimed at.
import ./desk
import ./rules/clock { gap_name }
import ./rules/entries { Entry, coming_up }

live entries = coming_up(desk.story)

pub view ComingUp() {
  <section class="coming-up">
    <header>
      <h2 id="coming-up">"Coming up"</h2>
      <p>"Stopping on the way can bring more within reach."</p>
    </header>
    if @entries.is_empty() {
      <p class="nothing">"Nothing to aim at in the next twenty years."</p>
    } else {
      // The key scrolls each new panel's list back to its top.
      <div
        class="entries"
        role="radiogroup"
        aria-labelledby="coming-up"
        key={desk.story.panels.size}
      >
        for entry in @entries key Text(entry.name()) { <Line entry={entry}/> }
      </div>
    }
  </section>
}

// As radio buttons, the entries are one stop for the Tab key, and the arrow keys go through them.
view Line(entry: Entry) {
  is_event = entry.target is :event(_)

  <label class="entry" class.event={is_event} data-thread={entry.thread().name}>
    <input
      type="radio"
      name="aim"
      aria-label="{if is_event { "Event" } else { "Choice" }}: {entry.name()}, {entry.thread().label}, {gap_name(entry.gap)}"
      checked={desk.aimed_at == entry}
      on.change={desk.aim_at(entry)}
      on.keydown.enter={desk.aim_at(entry)}
    />
    <span class="name">{entry.name()}</span>
    <span class="thread">{entry.thread().label}</span>
    <span class="gap">{gap_name(entry.gap)}</span>
  </label>
}
