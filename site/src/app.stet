import ./choice_picker { ChoicePicker }
import ./desk
import ./gap_picker { GapPicker }
import ./meanwhile { Meanwhile }
import ./picture { Picture }
import ./rules/clock
import ./rules/story { most_panels }

view Page() {
  <div class="page">
    <header>
      <h1>"The Gap " <span>"Between"</span> " Panels"</h1>
      <Progress/>
    </header>
    <main class="desk">
      <div id="stage" class="stage">
        <Picture story={desk.story} index={desk.story.panels.size - 1} sharpness={3.0}/>
      </div>
      <div class="controls">
        if desk.story.panels.size == 1 { <Welcome/> } else { <ChoicePicker/> }
        if desk.story.panels_left() > 0 { <GapPicker/> }
      </div>
      <Meanwhile story={desk.story}/>
    </main>
  </div>
}

view Progress() {
  <dl class="progress">
    <div>
      <dt>"Age of the story"</dt>
      <dd class="age">{clock.exactly(desk.story.age())}</dd>
    </div>
    <div>
      <dt class="panels-left">"{desk.story.panels_left().with_noun("panel", "panels")} left"</dt>
      <dd class="pips" aria-hidden="true">
        for index in 0..most_panels { <i class.spent={index < desk.story.panels.size}></i> }
      </dd>
    </div>
  </dl>
}

view Welcome() {
  <section class="welcome">
    <h2>"You have twelve more panels."</h2>
    <p>
      "Pick how much time passes before each one, from a blink to twenty years, and make one small "
      "choice where you arrive. Whatever you jump past happens without you."
    </p>
  </section>
}
