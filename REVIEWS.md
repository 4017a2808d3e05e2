# Reviews

## 2027-01-09, of dbf9343

I built the page with `stet release`, whose 243 tests passed, and drove it in Chromium by mouse, keyboard
and emulated touch, from 320 to 1920 pixels wide. I had no real phone.

I played 30 random strips, and played on from each. After each of their 339 gaps I checked the aim,
"In time to", "Too late to" and the sum of the gaps. I also tried odd and cut links, full, blocked and
damaged storage, two tabs, Back and Forward with a question open, held keys, double clicks, a shelf of
1,000 strips, a killed browser and the saved picture. I found no fault in the rules about time, panels or
playing on.

### Bugs, worst first

1. **On a phone, scrolling down to the main button drops the aim and picks another gap.**
   - Input: a touch screen of 390 by 700, and a new story. With "Coming up" in the middle of the screen, tap
     "The landing". The button says "Let 3.5 seconds pass", but is below the screen, and the ruler fills
     the bottom of it. Swipe straight up to scroll, starting on the ruler's lanes at (290, 630). Tap the button.
   - Right: the page scrolls, the aim stays, and the panel is the landing at 3.5 seconds, as it is when the
     swipe starts above or beside the lanes. README.md says that what you aim at is what you get, and a
     reader who scrolls the page hasn't chosen to move the ruler.
   - Seen: the page scrolls, but the aim is gone, and the button says "Let 180 days pass". The panel is "A
     snapshot from 180 days ago. He comes down at 70 meters…", and it can't be had back. The button's new
     words do show the gap, if the reader reads them again. At 320 by 640, a swipe from (240, 570) gave
     1 year. With no aim, the same kind of swipe changed the ruler from 0.5 seconds to 2 years.

2. **A double click on the answer to a question also moves the ruler behind it.** This is minor.
   - Input: a window of 1000 by 700. Let 0.5 seconds pass, open TICKET.md's wedding link, play on from
     panel 3, and double-click the middle of "Throw it away".
   - Right: the ruler is at 0.5 seconds and the focus is on the stage, as the ticket and README.md say, and
     as after a single click.
   - Seen: the button says "Let a blink pass", and the ruler has the focus. Likewise at 400 by 800, after two
     blinks, "Start over" and a double click on "Keep going" changed the gap to 5 seconds. Where the second
     click fell on the main button, it spent no panel.

3. **A spruce with two tops has only one when it falls.** This is only a picture.
   - Input: a story in which Arvid crashes and doesn't splint the spruce, with a panel at "A storm", in
     year 150.
   - Right: the tree that falls is the forked one that the strip's earlier panels show.
   - Seen: "In an autumn storm, the spruce makes its one jump." shows a straight tree with one top.

### For the owner to decide

README.md names each of these gaps. I tried them, and each can cost a reader something.

- **Playing on replaces your latest choice unasked.** Let a blink pass, choose "Grin for the camera", and
  play on from panel 2 of the wedding link. The choice is now "Reach for the strap". It can be changed back.
- **A killed browser can lose a finished strip.** I killed it a second after Finish. It came back with an
  empty shelf and 7 of the 13 panels, and said nothing.
- **Of two tabs' moves at the same instant, only one is kept,** ten times out of ten. It took a script to
  press both at once.
- **A saved story with one bad move is given up whole,** with a message, though its earlier panels are sound.

An earlier ticket chose to keep the last three as they are.

## 2027-01-09, a second review, of d67740f

I looked where the review above didn't: at the pictures and words, and at what the browser and the screen do
to the page. I built it with `stet release`, whose 243 tests passed, and drove it in Chromium. Touch and high
contrast were emulated, and I had no real phone, graphics card or screen reader.

I opened a panel for every event, and looked at 120 of the 122 beside their captions. For 200 random strips,
from 320 to 1040 pixels wide, I checked each panel's event, the tally of chances and the fit. The events and
the tally were held to a model in JavaScript that shares the plot's tables. I also tried leaving the site and
coming Back, with and without the browser's cache and with another tab's moves in between, dark mode, printing,
a link with tracking words in it, and the lettering of a saved picture. I found no fault in those. None of the
bugs below loses a story or changes a panel. The code hasn't changed since the review above, so its three stand.

### Bugs, worst first

1. **When the browser resets its graphics, every panel goes blank and stays blank.** A browser does that after
   a driver fault, for instance, or when a phone takes its memory back.
   - Input: start Chromium with its canvases on the GPU (`--enable-gpu --use-angle=swiftshader
     --ignore-gpu-blocklist --enable-unsafe-swiftshader --enable-gpu-rasterization`). Open TICKET.md's wedding
     link, and reset the graphics with the DevTools protocol's `Browser.crashGpuProcess`.
   - Right: the comic comes back, since the browser gives all thirteen canvases back and tells the page so.
   - Seen: twelve seconds later the strip has its title, gutters and buttons, but no picture, caption or
     balloon, and there's no message. In a story of three panels, the stage and "Your strip so far" went
     blank. The next gap drew only the new panel. A reload brings them all back.

2. **In high contrast, the ruler is empty, and the selected choice and the aim don't show.**
   - Input: forced colors, as with a contrast theme in Windows (`forced-colors: active`), at 1400 by 900. Let a
     blink pass, choose "Grin for the camera", and aim at "The landing".
   - Right: the ruler has its bars and dots and marks the aim's gap, as README.md says, and the selected choice
     and entry look different from the others.
   - Seen: the six lanes and their key have no bars or dots, and the aim has no mark. The ruler shows only its
     labels and its own cursor, at 0.5 seconds, while the button says "Let 3.4 seconds pass". All four choices
     have the same empty circle, and no entry is marked. Only the balloon and the button tell what's picked.

3. **A double click on the main button changes the next gap, if the page is scrolled.** It's like bug 2 of the
   review above, but needs no question, and can happen at every panel.
   - Input: a laptop's window of 1366 by 650, and a new story. Scroll down 200 pixels to see "Coming up", aim at
     "A boot strap", and double-click the middle of "Let a blink pass".
   - Right: one panel is spent, and the button says "Let 0.5 seconds pass", as after a single click. README.md
     says that after a new panel the ruler's own gap applies again.
   - Seen: one panel is spent, the page jumps up, and the ruler moves. The button says "Let 1 hour pass", so a
     reader who presses it again without reading it skips the whole flight. It's the same at 1000 by 700.
     Scrolled by 100 pixels or less, it didn't happen.

4. **On a phone that's held sideways, a new panel arrives with its caption off the screen.** This is minor.
   - Input: a touch screen of 844 by 390, and a new story. Scroll to "Let 0.5 seconds pass", and tap it.
   - Right: the caption is in view, since it says what happened. It is after playing on, at the same size.
   - Seen: the page scrolls to the bottom of the panel, and its top 217 pixels are above the screen. Liv pours
     coffee with no words at all, until the reader scrolls up. At 667 by 375, the top 107 pixels are hidden.

### For the owner to decide

- **On a phone, starting over doesn't bring the takeoff into view.** At 390 by 700, let a gap pass, press "Start
  over", and throw the strip away. The screen shows the list and the ruler, and the new first panel is some 240
  pixels above it. A gap and playing on both scroll to the stage. README.md promises nothing here.
