# Threading the Woad Mill

This is a puzzle about dyeing cloth, which you play in a web browser. Cloth leaves a vat of woad
yellowish green, and turns blue only in the air. You lead forty meters of it round a cramped dye
house, into the vats and out again, so that it's wound onto the bolt in exactly the customer's blue.
There are seven orders, from milk blue to perse, and each has its own room. Selling one opens a
day's work there.

## Sell your first bolt

You need Stet, and Node 22.15 or later. Run this in the project's folder, and open
http://127.0.0.1:8080. The page has been tried only in Chromium.

    stet run

1. Press the three chalk marks on the wall, in order. Each press hangs a roller for the cloth.
2. Press "Tie on".
3. Set the winding speed to 29 cm/s.
4. Press "Run the mill", and watch for about fifteen seconds.

The bolt has a shade of 19.9, a fade of 1.1, no streaks and a time of 3:07, and the page says "Sold,
and faultless". The customer asked for a shade of 20.0, and a bolt sells if it's within one point.
It then earns a seal each for being even from end to end, free of streaks and on time.

For the next order, drag a roller to move it, or pull on the cloth to add one. The timings under the
picture give every dip and airing, and plumb lines show where wet cloth will drip. To trace a
finished bolt, point at it. You'll see the colors that the spot had on its way, how strong it found
each vat, and where any streak dripped from. "How to dye", on the page, has the rates and the keys.

## What is proved, and what is only tested

Stet's compiler proves the main rules for every input. A path that crosses itself is refused, and
the cloth visits the rollers in order. Its time in dye and air is its measured length over the
speed, and only dye that has been aired survives the rinse. A bolt sells just when its shade is
close enough. In a day's work, the dye, woad and cloth always add up, and no move makes your best
day worse.

The rest is only tested. That includes measuring the cloth, finding its drips and snags, saving your
game, and all that the page takes in, draws and says. The proofs don't rule out a crash. [A table
below](#the-checks-in-detail) has the details.

## A day's work

Once a room's order has sold, even with no seals, you can switch between it and a day's work there.
Nothing in a day changes the order.

- **Four customers** share the order's rollers and terms, but for the shade. Two want the order's,
  one three quarters of it and one half, rounded down to whole points. Pick any who's waiting, and
  the bolt is judged for them alone. If it sells they're served, and otherwise they still wait. The
  first customer is picked at the start, and once the picked one is served, it's the first who's
  still waiting.
- **There's cloth for six bolts.** The day ends when all four are served or the cloth is gone. Then
  nothing can be dyed, fed or taken back, but the last bolt can still be traced.
- **The vats** start fresh, and each bolt finds them as the last one left them, sold or not.
- **The sack** holds 2, 2, 3, 3, 4, 4 or 5 measures of woad, from Milk blue's room to Perse's. Feed
  any vat between runs. A measure raises Milk blue's vat by one point, and a smaller vat by more.
  One that would take a vat past fresh is refused, and stays in the sack.
- **"Take back a measure"** works between runs too. It returns the latest one to the sack, free, and
  its vat to exactly the strength that it had before. Press again for the one before. A measure
  doesn't come back once a bolt has drawn on its vat, and it holds back those before it, in any vat.
- **A test strip** is free whenever the mill could run. It shows the color and shade that the bolt's
  head would have, without any stain, and goes once the threading, speed or vats change.
- **A day scores** its customers served, and then its seals, even if it ends with nobody served.
  Each room shows its best ended day.
- **"Start the day again"** keeps only the threading and speed. From a day's first bolt until its
  end, it asks first, and a day that's given up doesn't score.

## Where the brief was silent

The brief is SPEC.md. A *span* is the cloth between two rollers.

### Threading

- Touching counts as crossing. Cloth that scrapes woodwork, or passes within 26 cm of another
  roller's axle, is marked in red. It can still be worked on, but the mill won't run it.
- Undo covers only this tab's changes to the threading, and so not the speed, a measure or a bolt. A
  reload, a change of order or a switch between the order and the day empties it.

### Runs

- Every run for an order starts with fresh vats. No run has any chance in it, and skipping to the
  bolt is the same as watching.
- **A run that's stopped, left or reloaded costs no dye and no cloth.** Setting off for another
  address ends it just as Stop does, in an order or a day. Looking at another browser tab doesn't:
  the mill waits, and then goes on.

### Drips

- Cloth is wet for ten seconds after a dip. Wherever an unbroken 20 cm or more of it, measured along
  the cloth, hangs over cloth that its drops would stain, it drips on that, and a red plumb line
  shows it before the run. An overhang of under 20 cm may stay clean, though most of those drip too.
- The drips are at every 45 cm from the vat, and in the middle of any overhang that those miss.
- Cloth on a roller doesn't drip, and wet that only runs down to its own roller stains nothing.
  Cloth within 5 cm of a roller may count as on it.
- Drops fall past rollers and reels, and cloth that's wound on a reel is never stained.
- A span that's 40 m or more along the cloth from a drip is never under it while it drips, so it
  stays clean, though the plumb line is red.
- Rinse water doesn't drip. The trough can be dipped into early, and washes out loose dye then too.
- Cloth streams with water between its final rinse and the bolt, so a drop that lands there washes
  off. It leaves no stain and no loose dye, and its plumb line isn't red.

### The finished bolt

- A bolt's shade and a trace's both leave out the stains, and the bolt's is its average. A stain of
  under half a point can be traced, but isn't counted as a streak.
- What a drop added is rounded so that a trace's figures sum to the last blue in its timings.
- **The bolt on the table is the one that the figures beside it describe,** with or without reduced
  motion. It keeps its own customer's swatch and terms, whoever is picked.
- A reload or a switch clears the table, but an ended day's last bolt is put back.

### The daybook

- An order's daybook has its latest twelve bolts, and its best one however old. The best is the sold
  bolt with the most seals, and the latest of equals. It's marked "Best", and when another takes its
  place, it leaves unless it's among the latest twelve. No bolt in a day's list is marked.
- Recorded figures and seals never change. An older save may have lost the bolt that earned its
  seals, and then its best remaining one is marked.

### Saving

- The browser keeps each order's threading, speed, seals and daybook. Days are saved apart from the
  orders, each with a threading and a speed of its own, copied from its order's when it's first
  turned to.
- Choosing a room opens its order, and a reload returns to whichever was open last.
- A saved threading that can be read, but that no player could have made, is left unthreaded. If a
  saved day's accounts don't add up, as after editing by hand, all the days start afresh.

### Two tabs

- If two tabs rethread one order or day, the later threading is kept, and likewise the later speed.
  "Thread again" saves both, even in a tab that shows them already.
- If another tab dyes, feeds, takes back a measure or restarts the day during a run, that bolt isn't
  counted or unrolled, and costs nothing. Its picking or rethreading doesn't spoil a run.
- Any tab can take back a measure that another fed.
- The browser has no lock, so if two tabs save within a few milliseconds of each other, one's change
  may be lost whole.

### The screen

- **On a phone, held either way, every control can be scrolled to** without changing the threading.
  A finger on the dye house threads, and never scrolls. So the picture shrinks until it fits the
  screen whole, and leaves 64 pixels to swipe from, at its sides or else above and below.
- The numbers on rollers and chalk marks are never under 9 pixels, however small the picture is. A
  vat's strength is never under 11, and in a small picture its caption drops the word "strength".
- The feed buttons and "Take back a measure" stay still on the screen when any message comes or
  goes, even if that leaves a gap at the page's end. "Skip to the bolt" does scroll, to show how the
  run ended.
- After the last measure is taken back, the focus moves to the line that says which vat it came
  from.

## Known limits

- One bad figure in a save, even a roller's place, can reset all the orders or all the days, and
  their seals and bests with them.
- Figures are rounded. A measure can be refused where they seem to fit, and "paler than the head"
  can seem 0.1 out.
- High-contrast themes hide earned seals and small swatches.
- A pinch on the dye house doesn't zoom, and can hang a roller.
- After a reload on a phone, the chosen room's tab may be out of sight.

## The checks in detail

The bolt is 800 *patches* of 5 cm, which step through *stations* about 5 cm apart along the
threading. A patch's *ground* is its color without any stains. *Loose* dye has soaked in, but hasn't
yet turned blue.

| Rule | Proved | Only tested |
|-|-|-|
| A path that crosses itself is refused | Measured from axle to axle, no two spans touch, except at a roller that they share. A change is made if it passes that check, and otherwise nothing changes. | That the check refuses nothing needlessly. That cloth which can run doesn't cross as it's drawn, round the rims. |
| The cloth visits the rollers in the threaded order | The path runs from the feed reel through the rollers, to the rinse once it's tied on. No edit disturbs the others' order. Every patch visits each station once, in order, and the stations never go back a span. | That the stations lie on their spans, leave none out, and touch every roller in turn. |
| Time follows from length and speed | A patch's time in each dip, airing and rinse is its measured length over the speed, to a millisecond. A run takes the threading's length plus 40 m, over the speed. | Measuring the lengths, to 5 cm, and finding what each spot is in. That a run gives the shade that those times predict. |
| Only aired dye survives the rinse | Cloth and drops start with no blue. Only air turns loose dye blue, at a set rate that a window's breeze doubles. The rinse takes all the loose dye and no blue, so a finished bolt has none loose, even in its stains. | That tied-on cloth ends with a rinse, and then only air. The proof rests on that, so every run checks it too. |
| Deep shades need repeated dips, and vats weaken | A dip brings a patch's loose dye toward the vat's strength at a set rate, and never past it. The vat loses just what the patch gains. A run strengthens no vat, and makes no dye out of nothing. | How much a fresh vat holds, that nothing else drains it, and that the tail is paler. That the ground is no deeper than the sum of its dips' strengths. |
| Wet spans drip on those below, and streaks can be traced | A patch is stained only where a drip lands, and the drips are fixed before the run. A stain is never lost, and records its drip. A trace's figures add up to the patch's blue, each right to a tenth. | The rules under "Drips". Where drops land, how often and with how much dye. A trace's colors and strengths. |
| The blue has to be exact | A bolt's shade is its ground's average blue, and its fade is the gap between its deepest and palest ground, each to the nearest tenth. It sells just when its shade is within one point, and gets a seal each for meeting the order's fade, meeting its time, and having no streak. | The number of streaks, if there are any. That each order can earn three seals. |
| Dyeing more bolts never loses the best threading | A new bolt never lowers an order's seals. The daybook keeps the latest twelve bolts and the best one, unchanged. | The bolts' numbers, and that the right one is marked "Best". |
| A day's dye, woad and cloth are accounted for | Each vat holds exactly its fresh dye, less what the bolts took, plus its measures, and never more than fresh. A day has at most six bolts and one sack. A measure is refused, changing nothing, just when the day is over, the sack is empty or the vat would pass fresh. | How much each sack holds. That a test strip matches the head, and changes nothing. |
| A day counts each bolt once | A bolt isn't counted, and costs nothing, if anything was dyed, fed, taken back or restarted during its run. Nor is it if it began from other vats, its customer has been served or the day is over. | That nothing else spoils a run. That the page gives a run the day's vats, counts it only at its end, and lists its own threading and figures. |
| A measure can be taken back | One that's just been fed always can, which leaves the vats, sack and bolts as they were. Only the latest measure moves, and the threading, speed, bolts, picked customer and best day stay. It's refused, changing nothing, if the day is over or a bolt has just drawn on its vat. | Which measures come back after a longer mix of feeds and bolts, and that the next bolt is then the same. That it's barred during a run, and works in an older save. |
| A day's bolt is judged for one customer | Each customer wants their share of the shade, a bolt is judged by its own customer's terms, and nobody buys twice. The day ends just when all four are served or six bolts are dyed. | That the page dyes for the customer it shows. That every day can earn twelve seals. |
| The best day never gets worse | No move lowers a room's best. The bolt that ends a day keeps the better score, and other bolts, feeding and restarting leave it alone. A restart renews the vats, sack and bolts, and keeps the threading and speed. | Adding up the score. That a day leaves its order and the other rooms alone. That a restart asks first. |

These are only tested too:

- The three rules in bold under "Where the brief was silent", which must always hold. The tests
  swipe on twelve sizes of screen, with touch emulated, and `test/leaving.py` leaves the built page
  in five ways.
- That each change goes to the right room in the newest save, and that a run uses the threading and
  speed that the page shows.
- That picking a customer, rethreading and changing speed leave the rest of a day alone.

Lengths, shades, drips and traces are tested on generated threadings in all seven rooms.
`slow/plant_mistakes.py` plants 53 display mistakes, one at a time. The page tests catch them all,
but were written to, so others may get through. They can't read words on a canvas, and see only
their height and whether they change.

## The code

Stet's pages are experimental. This one is drawn on 2D canvases, and its code is in `site/src/`.

    stet run --watch    # serves the page, and rebuilds it as you edit
    stet test           # runs the tests, which need Chromium. --scripts adds test/, in Python
    stet prove          # proves the claims
    stet release        # writes the site to site/dist

- `rules/` has the rules, with no vars or views. A `Threading` is wrapped round its rollers and
  measured into a `Course`, a `Mill` moves patches of cloth along that, and `verdict` judges them. A
  `Day` keeps a room's vats, sack and bolts from one run to the next.
- `workshop`, `winding` and `inspection` hold the state before, during and after a run, and
  `day_work` and `strip` hold a day's.
- `paint/` draws on the canvases, and `views/` has the markup. Read `views/keep_still.stet` before
  you change anything above the feed buttons.
- A file's tests are beside it, and `saving.tests`, `two_tabs.tests` and `phone.tests` cut across
  the page. Tests get their threadings and finished runs from `rules/samples.tests`, and a player's
  steps from `player.tests`.

The page uses Stet's look, tabs, dialog, tooltips, shortcuts, icons, data table and undo. It leaves
out toasts, since a refusal comes and goes during a drag, and so suits a fixed line above the
picture. A day's refusals have a fixed line too, under the vats that they're about.
