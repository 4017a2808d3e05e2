import ./desk
import ./rules/clock
import ./rules/story { most_panels }
import ./strip { FinishedStrip }
import ./workbench { Workbench }

view Page() {
  <div class="page">
    <header>
      <h1>"The Gap " <span>"Between"</span> " Panels"</h1>
      if desk.story.is_finished {
        <button class="primary" on.click={desk.start_again()}>"Start another"</button>
      } else {
        <Progress/>
      }
    </header>
    if desk.story.is_finished {
      <main><FinishedStrip story={desk.story}/></main>
    } else {
      <Workbench/>
    }
  </div>
}

view Progress() {
  <dl class="progress">
    <div>
      <dt>"Age of the story"</dt>
      <dd class="age">{clock.exactly(desk.story.age())}</dd>
    </div>
    <div>
      <dt>"{desk.story.panels_left().with_noun("panel", "panels")} left"</dt>
      <dd class="pips" aria-hidden="true">
        for index in 0..most_panels { <i class.spent={index < desk.story.panels.size}></i> }
      </dd>
    </div>
  </dl>
}
