// The page when it shows a finished strip.
import browser
import widgets/toasts
import ./rules/script
import ./rules/story { Story }
import ./strip { FinishedStrip }

// `children` is the way on from here.
pub view Reading(story: Story, children: view()) {
  <main>
    <div class="actions">
      <button on.click={await copy_link(story)}>"Copy a link"</button>
      children()
    </div>
    <FinishedStrip story={story}/>
  </main>
}

fn copy_link(story: Story) {
  (page, _) = window.location.href.cut('?')
  if await Clipboard.write("{page.cut('#').0}?strip={script.write(story)}") {
    toasts.show("The link is copied.")
  } else {
    toasts.show(
      "This browser wouldn't copy it. The strip's link is under \"Your finished strips\".",
      kind: :error,
    )
  }
}
