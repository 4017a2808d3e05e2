// The one small choice of the latest panel.
import ./desk
import ./rules/choices { Choice }

pub view ChoicePicker() {
  <fieldset class="choices">
    <legend>"One small choice"</legend>
    for choice in desk.story.latest().world.choices() {
      <Option choice={choice}/>
    }
    <Option choice={none}/>
  </fieldset>
}

view Option(choice: Choice?) {
  <label class="choice" data-thread={if choice != :hum { choice?.thread.name }}>
    <input
      type="radio"
      name="choice"
      checked={desk.story.latest().choice == choice}
      on.change={desk.choose(choice)}
    />
    {choice?.label else "Let it be"}
  </label>
}
