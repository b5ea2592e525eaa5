# Reviews

## 2027-01-08, of 8d73cef

M is Milk blue's threading (200,240) (300,415) (450,80). P is Perse's, from case 3 of TICKET.md:
(270,320) (290,350) (470,410) (320,85) (525,430) (475,105) (595,85) (635,430) (635,110) (795,430)
(755,115) (595,50) (320,30) (155,170). Both are tied on.

### Bugs

**1. With reduced motion, an ended day shows the order's bolt in place of its own.**

- Input: set the browser to prefer reduced motion. Sell Milk blue with M at 29 cm/s, and open its day.
  Run six bolts at 60 cm/s for Goody Marsh, which ends the day. Press "The order", and run a bolt at
  10 cm/s, which is 24.8. Press "A day's work".
- Right answer: the table shows the day's last bolt, which is 9.0 and much paler than the swatch.
  README.md says that a switch clears the table, and that an ended day's last bolt is put back.
- Seen: the table still shows the order's 24.8 bolt, pixel for pixel. It's deeper than the swatch,
  beside "The bolt for Goody Marsh", "9.0 ✗" and "Sent back: 11.0 too pale". It was still there five
  seconds later, and changed only on tracing or a reload. Without reduced motion, the table is right.

**2. On a phone, a refusal moves "Feed vat B" under the finger that's on "Feed vat A".**

- Input: on a touch screen of 390 by 844, open a fresh day in Perse's room, and dye a bolt with P at
  25 cm/s. Swipe until the dye house is just off the top and "Feed vat A" is about 190 pixels down.
  Tap the middle of that button five times, half a second apart, without moving the finger.
- Right answer: three measures go in and two are refused, which leaves the vats at 26.9 and 27.4 and
  two measures in the sack. The buttons stay still. README.md gives refusals a fixed line and says that
  a refused measure stays in the sack, and feeding the wrong vat is the slip that TICKET.md is about.
- Seen: at the fourth tap the refusal appears, and the buttons jump up 46 pixels, though they're only
  40 apart. The fifth tap feeds vat B, to 28.2, and leaves one measure. The refusal then goes and the
  buttons jump back, so the finger is on "Feed vat A" again, and no message says what happened. The
  measure can be taken back if the player notices before the next bolt.
- It also happens at 390 by 740, and in Azure's room. "Took back a measure" moves the buttons by 23
  pixels in the same way. It never happened while some of the dye house was on the screen.

### For the owner to decide

- **One bad figure in a save loses every room, and the page says nothing.** Adding 1 to a saved vat's
  dye reset the days, and the best day became "none yet". Changing a saved roller's x to 2000 lost the
  orders' seals and daybooks, where README.md says that such a threading is just left unthreaded. The
  old text stays in the browser's storage, but the page can't bring it back. Both took editing by hand.
- **A measure can be stuck in a vat that no bolt has drawn on since.** In Perse's day, after a bolt
  with P, feed B and then A. Dye a bolt that dips only in A, with (300,250) (400,420) (420,60)
  (130,100). "Take back a measure" is then disabled, with no reason given. README.md has this rule.
- **Two tabs that save at the same instant lose one change.** Feeding A in one and B in the other, in
  the same millisecond, lost A's feed ten times in ten. The measure stayed in the sack, and both tabs
  agreed. README.md names this, and a player could hardly do it.
- **A trace's "paler than the head" can disagree with its shades by 0.1.** With M at 29 cm/s the head
  is 20.5, and 5.00 m reads "the shade is 20.3. Weaker liquor left it 0.1 paler than the head". That's
  so at 11 of the 40 meter marks. Each figure is rounded rightly, but an earlier ticket asked for a
  trace's other figures to add up as they're shown.
- **On a phone, a day may not show which room it's in.** After a reload in Perse's day at 390 pixels,
  the tabs show Milk blue to Azure, none of them chosen, and "Perse" is nowhere in sight.

### What was tried, and held

The page was served by `stet run`, and played in Chromium by mouse, keys and touch, at widths from 320
to 1280 pixels. No other browser was tried.

- Taking back: the ticket's Perse and Azure cases, and with a strip, a stopped run, a reload, another
  room, Undo and a second tab.
- About 7,000 random actions in two tabs, checking the save after each. No vat's accounts were out, no
  best day got worse, no two spans between rollers crossed, and the page raised no error.
- Full storage, which the page reports. Shortcuts behind a dialog, double clicks and taps, a drag off
  the picture, fourteen bolts in a daybook, and another tab ending or restarting the day.
- 4,200 generated threadings with crowded rollers, through the rules alone. None crossed itself as it's
  drawn, and every 20 cm of overhang left a stain.
- The limits on faint stains and far-apart spans, which the owner has kept. Overhangs of over a meter
  can leave no streak, but none of another 14,000 threadings earned three seals with such an overhang.
  Threadings of about 60 m, with drips over 40 m apart, skip to the bolt in about 0.2 s. Their
  streaks' figures add up.

## 2027-01-08, a second review, of 61db97b

This one looked where the first didn't. The code hasn't changed since, so the first's findings stand.
M is as above.

### Bugs

**1. On a phone held sideways, the dye house traps the page, and swiping to get out rethreads it.**

- Input: on a touch screen of 844 by 390, have M threaded in Milk blue's room. From the top of the page,
  flick up toward "Run the mill", so that the page comes to rest with the dye house filling the screen.
  A flick of 300 pixels in 0.28 s did it, and any scroll from 462 to 512 pixels would. Then swipe to
  scroll on, or back.
- Right answer: the player can still reach the speed, "Run the mill" and Undo. TICKET.md and the ticket
  for a day's work (ec82ce0) both ask that it works on a phone.
- Seen: the picture is 442 pixels tall, so no control is on the screen, and no swipe scrolls the page,
  up or down, even from the margins at its sides. A swipe up from the cloth, at pixel (253,300), instead
  hung a fourth roller at (266,120), which was saved. A reload came back to the same place, with the
  extra roller and nothing to undo. Turning the phone upright freed the page.
- It also happens at 844 by 340 and 932 by 430. At 844 by 390, slow swipes never got past the picture
  to "Run the mill". Only a flick that carried over it did.

**2. With two tabs, "Thread again" can save a bolt's speed but not its threading.**

- Input: in a new game, sell Milk blue with M at 29 cm/s. In a second tab, press "Unthread all", thread
  (150,240) (310,325) (410,420) (200,60), tie on, and choose 40 cm/s. Go back to the first tab, which
  still shows M. Press "Thread again" on bolt 1, and reload.
- Right answer: M at 29 cm/s. That was the last threading asked for, and README.md says "If two tabs
  rethread one order, the later threading is kept, and likewise the later speed."
- Seen: the first tab shows M at 29 cm/s until the reload, and then the second tab's four rollers at
  29 cm/s, a pair that neither tab chose. Nothing says so. The bolt is still in the daybook, and a
  second "Thread again" brings M back.
- It also happens in a day. After "Unthread all" in the second tab, and "Thread again" in the first, a
  reload left the first with no rollers.

### For the owner to decide

- **A run that's left for another page can still cost a bolt.** In a fresh day in Milk blue's room,
  start M at 60 cm/s, go to another address, and press Back five seconds later. The run goes on by
  itself, is sent back, and leaves cloth for five bolts. "How to dye" says that a run that you "stop,
  leave or reload is free". It can still be stopped after coming back.
- **A measure can be refused where the figures say that it fits.** In a fresh day, dye (200,240)
  (300,403) (450,80) at 60 cm/s. The page says "Vat A 25.0 of 26.0 +1.0 a feed", and refuses a measure
  as "stronger than fresh". With roller 2 at (300,406), it shows the same figures and takes one. The
  rule is kept, since the first vat is a little over 25.0.
- **In a high-contrast theme, earned seals look unearned.** With forced colors, "Sold, and faultless"
  has three empty rings. The small swatches vanish too, including the test strip's, though its figures
  stay. Only the chosen tab and customer keep their colors.
- **A pinch on the dye house doesn't zoom, and can hang a roller.** At 390 by 844, with M's rollers not
  yet tied on, a pinch on the wall hung a fourth. Undo is in sight there.

### What was tried, and held

The site from `stet release` was played in Chromium, with touch emulated. No real phone or other
browser was tried.

- In all seven rooms, a day's bolt that was watched to its end, while the window changed size, had the
  same figures and left the same vats as one that was skipped. The page raised no error in any trial.
- Threading, selling, dipping and feeding by keys alone. Held keys, Caps Lock and Alt. Eight different
  keys pressed in the middle of a drag.
- Sorting the daybook, "Thread again" from a sorted one, and thirteen bolts in it on a phone.
- Storage that the browser blocks altogether. The game plays on, and says that it can't save.
- A day saved by a real build of the page from before taking back (d7b95bc). It opens, and its measure
  comes back. An old tab that's still open can't save its day after that, and says so.
- Through the rules alone, 43 generated threadings at every speed from 10 to 60. Winding faster never
  gave a deeper bolt, so the advice on a bolt that's sent back points the right way. At every tenth
  speed, the strip matched the head, and each trace tried ended at its patch's blue.
- About 2,200 moves of one roller by 2 cm. None changed a run's time by more than a second. The shade
  moved by 2.0 at most, in a threading that barely touched the vat.
