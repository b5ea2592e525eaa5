# Reviews

## 2027-01-08, of 8d73cef

M is Milk blue's threading (200,240) (300,415) (450,80). P is Perse's, from case 3 of TICKET.md:
(270,320) (290,350) (470,410) (320,85) (525,430) (475,105) (595,85) (635,430) (635,110) (795,430)
(755,115) (595,50) (320,30) (155,170). Both are tied on.

### Bugs

**1. With reduced motion, an ended day shows the order's bolt in place of its own.**

- Input: set the browser to prefer reduced motion. Sell Milk blue with M at 29 cm/s, and open its day.
  Run six bolts at 60 cm/s for Goody Marsh, which ends the day. Press "The order", and run a bolt at
  10 cm/s, which is 24.8. Press "A day's work".
- Right answer: the table shows the day's last bolt, which is 9.0 and much paler than the swatch.
  README.md says that a switch clears the table, and that an ended day's last bolt is put back.
- Seen: the table still shows the order's 24.8 bolt, pixel for pixel. It's deeper than the swatch,
  beside "The bolt for Goody Marsh", "9.0 ✗" and "Sent back: 11.0 too pale". It was still there five
  seconds later, and changed only on tracing or a reload. Without reduced motion, the table is right.

**2. On a phone, a refusal moves "Feed vat B" under the finger that's on "Feed vat A".**

- Input: on a touch screen of 390 by 844, open a fresh day in Perse's room, and dye a bolt with P at
  25 cm/s. Swipe until the dye house is just off the top and "Feed vat A" is about 190 pixels down.
  Tap the middle of that button five times, half a second apart, without moving the finger.
- Right answer: three measures go in and two are refused, which leaves the vats at 26.9 and 27.4 and
  two measures in the sack. The buttons stay still. README.md gives refusals a fixed line and says that
  a refused measure stays in the sack, and feeding the wrong vat is the slip that TICKET.md is about.
- Seen: at the fourth tap the refusal appears, and the buttons jump up 46 pixels, though they're only
  40 apart. The fifth tap feeds vat B, to 28.2, and leaves one measure. The refusal then goes and the
  buttons jump back, so the finger is on "Feed vat A" again, and no message says what happened. The
  measure can be taken back if the player notices before the next bolt.
- It also happens at 390 by 740, and in Azure's room. "Took back a measure" moves the buttons by 23
  pixels in the same way. It never happened while some of the dye house was on the screen.

### For the owner to decide

- **One bad figure in a save loses every room, and the page says nothing.** Adding 1 to a saved vat's
  dye reset the days, and the best day became "none yet". Changing a saved roller's x to 2000 lost the
  orders' seals and daybooks, where README.md says that such a threading is just left unthreaded. The
  old text stays in the browser's storage, but the page can't bring it back. Both took editing by hand.
- **A measure can be stuck in a vat that no bolt has drawn on since.** In Perse's day, after a bolt
  with P, feed B and then A. Dye a bolt that dips only in A, with (300,250) (400,420) (420,60)
  (130,100). "Take back a measure" is then disabled, with no reason given. README.md has this rule.
- **Two tabs that save at the same instant lose one change.** Feeding A in one and B in the other, in
  the same millisecond, lost A's feed ten times in ten. The measure stayed in the sack, and both tabs
  agreed. README.md names this, and a player could hardly do it.
- **A trace's "paler than the head" can disagree with its shades by 0.1.** With M at 29 cm/s the head
  is 20.5, and 5.00 m reads "the shade is 20.3. Weaker liquor left it 0.1 paler than the head". That's
  so at 11 of the 40 meter marks. Each figure is rounded rightly, but an earlier ticket asked for a
  trace's other figures to add up as they're shown.
- **On a phone, a day may not show which room it's in.** After a reload in Perse's day at 390 pixels,
  the tabs show Milk blue to Azure, none of them chosen, and "Perse" is nowhere in sight.

### What was tried, and held

The page was served by `stet run`, and played in Chromium by mouse, keys and touch, at widths from 320
to 1280 pixels. No other browser was tried.

- Taking back: the ticket's Perse and Azure cases, and with a strip, a stopped run, a reload, another
  room, Undo and a second tab.
- About 7,000 random actions in two tabs, checking the save after each. No vat's accounts were out, no
  best day got worse, no two spans between rollers crossed, and the page raised no error.
- Full storage, which the page reports. Shortcuts behind a dialog, double clicks and taps, a drag off
  the picture, fourteen bolts in a daybook, and another tab ending or restarting the day.
- 4,200 generated threadings with crowded rollers, through the rules alone. None crossed itself as it's
  drawn, and every 20 cm of overhang left a stain.
- The limits on faint stains and far-apart spans, which the owner has kept. Overhangs of over a meter
  can leave no streak, but none of another 14,000 threadings earned three seals with such an overhang.
  Threadings of about 60 m, with drips over 40 m apart, skip to the bolt in about 0.2 s. Their
  streaks' figures add up.
