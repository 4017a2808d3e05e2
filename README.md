# The Gap Between Panels

A comic that you steer by choosing how much time passes between its panels. In the first, a ski
jumper named Arvid leaves the ramp, and you have twelve more to spend. Spend them on blinks and the
strip is about one second. Spend them on decades and it outlasts him.

1. **Pick a gap** on the ruler, from a blink to twenty years. It has a lane for each thing that's
   under way: the flight, the boot strap, Liv, Arvid himself, the hill and the spruce. A bar is a
   chance to act, and a dot is something that happens. Drag it, or use the arrow keys and Enter.
   Or **aim at a moment** in "Coming up", which picks the exact gap for you.
2. **Let the time pass.** The new panel shows the biggest thing that changed. If you missed it by a
   long way, or arrive in another season, you get a snapshot of it, over the valley as it is now. The
   rest is listed underneath.
3. **Make one small choice,** or let it be. You can change your mind until you move on.

A finished strip can be saved as a picture or shared as a link, and you can play on from one of its
panels to see what else could have happened. Your story and your finished strips are kept in the
browser.

It's written in Stet, whose pages are experimental. It has been tried only in Chromium.

    stet run --watch    # serves it at http://127.0.0.1:8080, and needs Node 22.15 or later
    stet test --scripts # the page tests and the scripts in test/ need Chromium
    stet prove

## Aiming

"Coming up" looks from a blink to twenty years ahead, counting the choice that's selected in the
current panel and no further ones. There's no list once the panels are spent.

- An event is listed, with the gap that ends exactly at it, just if that gap's panel would show it.
  Its name doesn't tell how it goes, so events in the same lane at the same instant share one. Its
  lane and gap are shown even where they hint at the outcome.
- Each choice but humming is listed once, with the shortest gap after which it's on offer, if any.
- Entries are in order of time. At one instant the event is first, and then come the choices in
  their usual order.
- Pressing an entry aims at it, and spends nothing. The ruler marks its gap, and the main button,
  Enter on the ruler, "In time to" and "Too late to" all go by that gap.
- Moving the ruler, − and +, a new panel, starting over and a reload each drop the aim, and the
  ruler's own gap applies again. After a change of choice, the aim stays only if an entry with the
  same name and gap is still listed. Another tab's moves count too.

A gap under a minute, or a whole number of its largest unit, is written exactly. Any other is "about"
the nearest whole number of that unit, with halves going up. The age is always exact, and so is the
list of gaps under a strip. A gap that's aimed at has its exact length under the main button.

## Playing on

In a finished strip, whether it's your own or from a link, every panel but the first has "Play on from
here". The buttons aren't in the saved picture or in "Your strip so far".

- The strip, up to and including that panel, becomes your story, with that panel on the stage. Its
  choice is selected and can be changed, and the later panels are there to spend again.
- There's no aim, the ruler is at 0.5 seconds, and the address no longer holds a link.
- The strip that you played on from stays as it was. The new one goes on the shelf when it's finished,
  unless the very same strip is there already.
- Your own story is never lost unasked. A finished one is shelved first. If it can't be, or if an
  unfinished one has a panel that the new story lacks, the page asks, and a no keeps your story. The
  choice in your latest panel isn't settled yet, so a difference in that alone brings no question.
- On a link, keeping a finished strip shows it, so that you can save it or copy its link, and Back returns
  to the link. Keeping an unfinished one stays on the link.
- The focus goes to the stage, and Back returns to the link.

## Fingers, clicks and screens

- Scrolling never changes the gap or the aim, even if the swipe starts on the ruler. A tap or a sideways
  drag there picks the gap under the finger, and drops the aim.
- The second half of a double click presses nothing but what the first half pressed, and never lets a
  second gap pass. It's any press within 0.55 seconds of a click, and within 8 pixels of it, or 32 for a
  finger or a pen. So two quick clicks on − or + take two steps. The keys are never held back.
- When a gap, playing on, starting over or "Make your own" brings a panel onto the stage, the page scrolls
  to show all of it, or its top with the caption if it doesn't fit. Another tab's move scrolls nothing.
- In high contrast, the ruler's bars have the reader's highlight color, and its dots and the aim's mark
  have the color of text. The selected choice and entry are inverted, and spent panels are filled in.
- After the browser resets its graphics, every panel is drawn again.

## The rules, and how each is checked

These are **proved,** for every story that can be made, in site/src/rules and app.stet:

- Time only moves forward. Each panel is from a blink to twenty years later than the one before, and
  no gap or choice changes an earlier panel or undoes anything that has happened. Starting over and
  playing on each make another story.
- The gaps add up exactly to the age of the story.
- A long gap gives the same world as two shorter ones with no choice between them, wherever it's
  cut, and so the same as any number of them.
- Whatever you jump past resolves. An event happens at its time if it has its cause, and never
  otherwise. The strap, the flight, the courtship, the spruce's meeting with the woodcutters and
  Arvid's life each end in just one way. That each event is given the right cause is only tested.
- Each panel shows the most consequential change since the one before, going by the weight that the
  author gave each change. Of two events that weigh the same, it shows the earlier. An event always
  beats a steady change, such as the season. Measuring the steady changes is only tested.
- A gap in which Arvid dies shows his death. Next in rank come six turning points, such as his
  wedding, and then fifteen milestones, as listed in stakes.stet. None loses its panel to an event of
  lower rank. The landing keeps its panel in any gap that ends before the dance. The other weights are
  the author's judgment, and only the panels of a few sample strips are tested.
- A panel that isn't a snapshot is drawn from a moment in the same season as your arrival. Which other
  panels are snapshots is only tested, and so are the seasons' dates and that a picture looks its season.
- "Meanwhile" lists each of the gap's other events once. Its top lines and its "smaller things" are
  each in order of time, and no smaller thing outweighs a top line. That there are three top lines is
  only tested.
- There are at most twelve panels after the first, and the rules never refuse a gap while one is
  left.
- Every panel after the first has a choice on offer, though it may be only humming. You can make at
  most one of those on offer, and a gap makes none for you. That the other choices are offered when
  they should be is only tested.
- "In time to" goes by just the choices that will be on offer after the gap, apart from humming.
- A choice is never offered once an event that it decides is past. There are two exceptions: the
  strap can still be saved after its second slip, and the waltz can be hummed at any time. Nobody is
  offered a choice that's made in the air once he has landed, or one of Arvid's own once he has
  died.
- What you aim at is what you get. After an entry's gap, its event is the new panel and isn't a
  snapshot, or its choice is on offer there. That the button lets that very gap pass is only tested.
- "Coming up" lists an event just if a gap ending exactly at it would show it. It lists a choice,
  apart from humming, just if it's on offer after some gap, and gives the shortest such gap. The
  entries are in order, and there are none once the panels are spent. That no line appears twice is
  only tested.
- An aim holds only in the panel where it was taken, and only while an entry with its name and gap is
  listed. What else drops it, and that a lost aim stays lost, are only tested.
- Events in the same lane at the same instant share their name. Whether a name gives anything away is
  the author's judgment.
- Every story reads back as itself from the text that's written for a save or a link. The rules can't
  crash while writing that text, reading any text at all, or letting a gap pass.
- Playing on from a panel gives just the story that you'd have by starting afresh and making the same
  gaps and choices up to there. That each button plays on from its own panel is only tested, and so is
  that the strip's link goes on showing the same strip, whatever you do next.
- No panel of your story is lost unasked, and part of that is proved: before a tab saves a story that
  lacks one of the panels it knows of, its shelving step or its asking step has said yes. That the one
  really saves the strip, and that the other really asks you and heeds your answer, are only tested.
  The proof doesn't cover the choice in your latest panel, a saved story that can't be read, keeping
  the strips that are already on the shelf, or another tab's moves (see "checked as the page runs").

**Where the proofs stop.** All but the last are about the answers that the rules give the page, and the
last relies on Stet's experimental support for pages. Nothing else is proved about the controls, the
browser's storage, the wording of ages and gaps, the captions or the drawing. A crash is ruled out only
where the list says so.

These are **only tested:**

- The lesser threads, such as the buckle and the hill, end in just one way. Every event can happen,
  every choice can make a difference, and each brings about the event that it's made for.
- The page shows what the rules give it: the age, the panel, the choices, the ruler and both lists.
- The aim's mark on the ruler, each gap's exact length, and reaching every entry by keyboard and by
  touch. At 1400 by 900 the list, the button and the panel are in view together.
- That scrolling leaves the gap and the aim, for swipes drawn at random on an emulated touch screen.
- That a double click does what one click does, on each button that changes the page.
- That a new panel is in view, by each way that it can come, in windows of five shapes.
- That the page's marks and selections show in high contrast, light and dark, as Chromium emulates it.
- That the panels come back after a reset, which is forced on a GPU that's emulated in software.
- What playing on does to the address, the ruler, the aim, the focus and the shelf, and that it asks
  nothing when nothing would be lost. Its buttons cover no panel, and work by keyboard and by touch at
  320 pixels wide.
- The ruler's dots and its "Too late to", the figures in the captions, the title and the epilogue,
  whose lines are held to the events of lives that are drawn at random.
- Saving, full or damaged storage, the shelf, links, two tabs at once, a held key,
  and fitting a phone. Four saved strips, which between them make every choice, have to go on
  reading the same, and no choice's time on offer may narrow.
- The drawing. Every event's picture is drawn to the end without an error, and a few are checked by
  their pixels. For one strip, the saved picture is compared with the page, panel by panel, at a
  grid of points. For another, the words in its gutters are measured, though not read. The rest of its
  lettering, whether a picture suits its caption, and the look of the slide between panels were
  checked by eye.

One rule is **checked as the page runs,** at each save: a tab saves only over the story that it was
showing. If another tab has moved on unheard, the move is dropped, and the tab catches up. Browsers
have no lock for this, so of two moves within a few milliseconds, one could still be lost. A
browser that's killed can also lose its last minute of saves. If the dropped move was playing on, the
page says so.

## What the brief left open

- A blink is a tenth of a second, and every year has 365 days. The page offers 31 lengths of gap.
- The first panel has no choice, since nobody has arrived in it. "Let it be" is allowed in the others.
- Everything that can happen has a fixed time, and the choices decide which things do.
- Of two changes with the same weight, the earlier is shown.
- Seasons go by name, so an event from last winter is in season this winter. It's still a snapshot if
  it's over three seconds old, and older than either two years or a quarter of the story.
- A strip always has all thirteen panels. There's no undo, though you can start over, or finish and
  play on from an earlier panel.
- A saved story that can't be read gives way to a new one, and a damaged strip is left off the shelf.
  The page says so, and the text stays in the browser's storage, but nothing offers to mend it.
- If the browser won't keep a finished strip, the page asks before it starts another.
- Humming counts once, and only before year 195. The last panel's choice changes only its balloon
  and the tally.
- While there's an aim, the ruler's own gap waits where it was, and − and + step from there. Any press
  on the ruler drops the aim, even on that gap.
- The record jump is called "The landing" too, though it's half a second later than the others. Tove's
  three fates share a name across two lanes, so an aim follows her from one to the other.
- An event that's less than a blink away isn't listed. Only a story written by hand can be that near.
- Twelve long gaps come to 240 years, so after Arvid's death the choices fall to whoever is there.

## Where things are

In site/src, rules/ has the clock, the events, the choices, the plot, the story, the list's entries
and the aim, with no vars or views. There, history.stet, promises.stet and stakes.stet hold only
claims and their proofs. words/ has the captions, the balloons and the ending, and art/ draws on the
canvas. desk.stet has the page's state, double_click.stet guards every control, and the other files are
its views. The scripts in test/ do to Chromium what a page test can't. To add an event, give it
a row in rules/events.stet, and the compiler will ask for its cause, its name, its caption and its
scene. If it weighs as much as a milestone, the prover will ask for its place in stakes.stet.

The page uses Stet's look, dialog and toasts. It leaves out extra/undo, since time only moves forward;
shortcuts, since the slider and the radio buttons have all the keys that it needs; tooltips, since the
ruler's forecast has to show on a touch screen too; and extra/zoomable, since each panel is shown at a
size that can be read, on the stage and again in the finished strip. "Coming up" is a group of radio
buttons, and not extra/data_table or list_keys: it has one fixed order, nothing to sort or filter, and
one entry to pick, for which the browser has the keys. Exact gaps fold out under a strip, where a
finger can reach them, and aren't tooltips. Stet's own guard against double presses is left on, but it
lets one through to the ruler, so the page has its own as well.
