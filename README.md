# The Gap Between Panels

A comic that you steer by choosing how much time passes between its panels. In the first, a ski
jumper named Arvid leaves the ramp, and you have twelve more to spend. Spend them on blinks and the
strip is about one second. Spend them on decades and it outlasts him.

1. **Pick a gap** on the ruler, from a blink to twenty years. It has a lane for each thing that's
   under way: the flight, the boot strap, Liv, Arvid himself, the hill and the spruce. A bar is a
   chance to act, and a dot is something that happens. Drag it, or use the arrow keys and Enter.
2. **Let the time pass.** The new panel shows the biggest thing that changed. If you missed it by a
   long way, you get a snapshot of it, over the valley as it is now. The rest is listed underneath.
3. **Make one small choice,** or let it be. You can change your mind until you move on.

A finished strip can be saved as a picture or shared as a link. Your story and your finished strips
are kept in the browser.

It's written in Stet, whose pages are experimental. It has been tried only in Chromium.

    stet run --watch    # serves it at http://127.0.0.1:8080, and needs Node 22.15 or later
    stet test           # the page tests need Chromium
    stet prove

## The rules, and how each is checked

These are **proved,** for every story that can be made, in site/src/rules:

- Time only moves forward. Each panel is from a blink to twenty years later than the one before, and
  neither a gap nor a choice changes an earlier panel or undoes anything that has happened.
- The gaps add up exactly to the age of the story. Putting that age into words is only tested.
- A long gap gives the same world as two shorter ones with no choice between them, wherever it's cut,
  and so the same as any number of them.
- Each panel shows something that changed since the one before, and nothing else that changed has a
  greater weight. An event always beats a steady change, such as the season. The weights are the
  author's judgment, in events.stet and changes.stet. Measuring the steady changes is only tested.
- There are at most twelve panels after the first, and a gap is never refused while one is left.
- A panel has at most one choice, which was on offer there. A gap makes no choice for you, and a
  chance is never offered once its time is up.

The proofs are about calls that return, and don't rule out a panic.

These are **only tested:**

- Whatever you jump past resolves, and in just one way. Every event can happen, every choice can make
  a difference, and every panel after the first has a choice to make.
- The ruler's forecast, the figures in the captions, the title and the epilogue.
- Saving, links, two tabs at once, a double click, and fitting a phone.
- The drawing. Every event's picture is drawn to the end without an error, and a few are checked by
  their pixels. Of the saved picture, only the format and size are tested. Whether a picture suits
  its caption, and the look of the slide between panels, were checked by eye.

## What the brief left open

- A blink is a tenth of a second, and every year has 365 days. The page offers 31 lengths of gap.
- The first panel has no choice, since nobody has arrived in it. "Let it be" is allowed in the others.
- Everything that can happen has a fixed time, and the choices decide which things do.
- Of two changes with the same weight, the earlier is shown.
- A strip always has all thirteen panels. There's no undo, though you can start over.
- Twelve long gaps come to 240 years, so after Arvid's death the choices fall to whoever is there.

## Where things are

In site/src, rules/ has the clock, the events, the choices, the plot and the story, with no vars or
views. words/ has the captions, the balloons and the ending, and art/ draws on the canvas. desk.stet
has the page's state, and the other files are its views. To add an event, give it a row in
rules/events.stet, and the compiler will ask for its cause, its caption and its scene.

The page uses Stet's look, dialog and toasts. It leaves out extra/undo, since time only moves forward;
shortcuts, since the slider and the radio buttons have all the keys that it needs; tooltips, since the
ruler's forecast has to show on a touch screen too; and extra/zoomable, since each panel is shown at a
size that can be read, on the stage and again in the finished strip.
