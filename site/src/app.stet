import ./rules/clock
import ./rules/story
import ./words/captions

view Page() {
  <main class="flow narrow">
    <h1>"The Gap Between Panels"</h1>
    <p>"A gap can last from {clock.gap_name(clock.blink)} to {clock.gap_name(20 * clock.year)}."</p>
  </main>
}
