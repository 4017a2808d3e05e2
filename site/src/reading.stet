// The page when it shows a finished strip.
import browser
import widgets/toasts
import ./art/poster { draw_poster }
import ./rules/script
import ./rules/story { Story }
import ./strip { FinishedStrip }
import ./words/ending { title }

// `children` is the way on from here.
pub view Reading(story: Story, children: view()) {
  // The strip may have been opened from far down the page, or by a button that has now gone.
  task go_to_title {
    restart on story

    await next_draw()
    Window.focus("title")
  }

  <main>
    <div class="actions">
      <button on.click={await save_picture(story)}>"Save as a picture"</button>
      <button on.click={await copy_link(story)}>"Copy a link"</button>
      children()
    </div>
    <FinishedStrip story={story}/>
  </main>
}

fn save_picture(story: Story) {
  canvas = document.create_element("canvas")
  draw_poster(canvas, story)

  // A canvas's own `blob` would do, but a page test can't wait for that, as it can for this.
  sheet = OffscreenCanvas(canvas.width, canvas.height)
  sheet.get_context("2d")?.draw_image(canvas, 0, 0)
  picture = await sheet.convert_to_blob(type: "image/png") catch _ {
    toasts.show("This browser wouldn't make the picture.", kind: :error)
    return
  }

  Files.download(File([picture], "{title(story)}.png", type: "image/png"))
}

fn copy_link(story: Story) {
  (page, _) = window.location.href.cut('?')
  if await Clipboard.write("{page.cut('#').0}?strip={script.write(story)}") {
    toasts.show("The link is copied.")
  } else {
    toasts.show(
      "This browser wouldn't copy it. The link is in the address bar, or under \"Your finished strips\".",
      kind: :error,
    )
  }
}
