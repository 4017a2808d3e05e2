// The panels side by side, with gutters that widen as the gaps do.
import ./desk
import ./picture { Picture }
import ./rules/clock { exactly, gap_name, share_of_ruler }
import ./rules/story { Story }
import ./words/ending

pub view StripSoFar(story: Story, children: view()) {
  <section class="so-far">
    <header><h2>"Your strip so far"</h2> children()</header>
    <ol class="strip"><Panels story={story} sharpness={1.0}/></ol>
    <ExactGaps story={story}/>
  </section>
}

pub view FinishedStrip(story: Story) {
  <ol class="strip finished">
    <li class="title-card">
      <div class="card-face">
        <p>"A comic in thirteen panels"</p>
        <h2 id="title" tabindex="-1">{ending.title(story)}</h2>
        <p>{exactly(story.age())}</p>
      </div>
    </li>
    <Panels story={story} sharpness={1.5}/>
    <li class="end-card">
      <div class="card-face">
        <h3>"The End"</h3>
        for line in ending.epilogue(story) { <p>{line}</p> }
      </div>
    </li>
  </ol>
  <ExactGaps story={story}/>
}

view Panels(story: Story, sharpness: F64) {
  for index, panel in story.panels key index {
    <li style.--share={if index == 0 { 0.0 } else { share_of_ruler(panel.gap) }}>
      <span class="gutter">
        if index > 0 { {gap_name(panel.gap)} }
      </span>
      <Picture story={story} index={index} sharpness={sharpness}/>
      if story.is_finished and index > 0 {
        <button
          class="play-on"
          aria-label="Play on from here, panel {index + 1}"
          on.click={desk.play_on(story, index)}
        >
          "Play on from here"
        </button>
      }
    </li>
  }
}

// A gutter has room only for a gap's rough length.
view ExactGaps(story: Story) {
  <details class="exact-gaps">
    <summary>"The gaps, exactly"</summary>
    <dl>
      for index in 1..story.panels.size {
        <dt>"Panel {index} to {index + 1}"</dt>
        <dd>{exactly(story.panels[index].gap)}</dd>
      }
    </dl>
  </details>
}
