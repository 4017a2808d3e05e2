# Reviews

## 2027-01-09, of dbf9343

I built the page with `stet release`, whose 243 tests passed, and drove it in Chromium by mouse, keyboard
and emulated touch, from 320 to 1920 pixels wide. I had no real phone.

I played 30 random strips, and played on from each. After each of their 339 gaps I checked the aim,
"In time to", "Too late to" and the sum of the gaps. I also tried odd and cut links, full, blocked and
damaged storage, two tabs, Back and Forward with a question open, held keys, double clicks, a shelf of
1,000 strips, a killed browser and the saved picture. I found no fault in the rules about time, panels or
playing on.

### Bugs, worst first

1. **On a phone, scrolling down to the main button drops the aim and picks another gap.**
   - Input: a touch screen of 390 by 700, and a new story. With "Coming up" in the middle of the screen, tap
     "The landing". The button says "Let 3.5 seconds pass", but is below the screen, and the ruler fills
     the bottom of it. Swipe straight up to scroll, starting on the ruler's lanes at (290, 630). Tap the button.
   - Right: the page scrolls, the aim stays, and the panel is the landing at 3.5 seconds, as it is when the
     swipe starts above or beside the lanes. README.md says that what you aim at is what you get, and a
     reader who scrolls the page hasn't chosen to move the ruler.
   - Seen: the page scrolls, but the aim is gone, and the button says "Let 180 days pass". The panel is "A
     snapshot from 180 days ago. He comes down at 70 meters…", and it can't be had back. The button's new
     words do show the gap, if the reader reads them again. At 320 by 640, a swipe from (240, 570) gave
     1 year. With no aim, the same kind of swipe changed the ruler from 0.5 seconds to 2 years.

2. **A double click on the answer to a question also moves the ruler behind it.** This is minor.
   - Input: a window of 1000 by 700. Let 0.5 seconds pass, open TICKET.md's wedding link, play on from
     panel 3, and double-click the middle of "Throw it away".
   - Right: the ruler is at 0.5 seconds and the focus is on the stage, as the ticket and README.md say, and
     as after a single click.
   - Seen: the button says "Let a blink pass", and the ruler has the focus. Likewise at 400 by 800, after two
     blinks, "Start over" and a double click on "Keep going" changed the gap to 5 seconds. Where the second
     click fell on the main button, it spent no panel.

3. **A spruce with two tops has only one when it falls.** This is only a picture.
   - Input: a story in which Arvid crashes and doesn't splint the spruce, with a panel at "A storm", in
     year 150.
   - Right: the tree that falls is the forked one that the strip's earlier panels show.
   - Seen: "In an autumn storm, the spruce makes its one jump." shows a straight tree with one top.

### For the owner to decide

README.md names each of these gaps. I tried them, and each can cost a reader something.

- **Playing on replaces your latest choice unasked.** Let a blink pass, choose "Grin for the camera", and
  play on from panel 2 of the wedding link. The choice is now "Reach for the strap". It can be changed back.
- **A killed browser can lose a finished strip.** I killed it a second after Finish. It came back with an
  empty shelf and 7 of the 13 panels, and said nothing.
- **Of two tabs' moves at the same instant, only one is kept,** ten times out of ten. It took a script to
  press both at once.
- **A saved story with one bad move is given up whole,** with a message, though its earlier panels are sound.

An earlier ticket chose to keep the last three as they are.
