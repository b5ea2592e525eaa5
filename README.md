# Threading the Woad Mill

A puzzle about dyeing. Cloth leaves a woad vat yellowish green, and turns blue only in the air. Lead
forty meters of it round a cramped dye house, so that it reaches the bolt in exactly the customer's
blue. There are seven orders, from milk blue to perse, each in a different room, and then a day's
work in each.

It's a web page written in Stet, and drawn on 2D canvases. Stet's pages are experimental, and this
one has been tried only in Chromium.

    stet run --watch    # serves the page, and needs Node 22.15 or later
    stet test           # runs the tests, which need Chromium. --scripts adds test/, in Python
    stet prove          # proves the claims
    stet release        # writes the site to site/dist

## How to play

1. **Thread.** Press on the wall to hang each roller, and on the rinse to tie on. Drag a roller to
   move it, or pull on the cloth to add one. Chalk marks show the way in the first room.
2. **Choose a speed.** The strip under the picture times every dip and airing, and plumb lines show
   where the wet cloth will drip.
3. **Run the mill.** The vats weaken, the drops fall, and the bolt unrolls beside the swatch.
4. **Trace.** Point at a streak to see the span that it dripped from. Point anywhere on the bolt to
   see the colors that the spot had along its way, and how strong it found each vat.

A bolt sells if its shade is within one point of the swatch. It then earns a seal each for being
even, free of streaks and on time. "How to dye" on the page has the rates and the keys.

## A day's work

Once a room's order has sold, even with no seals, you can switch between it and a day's work there.

- **Four customers** share the order's rollers and terms, but for the shade. Two want the order's, one
  three quarters of it and one half, rounded down to whole points. Pick any who's waiting, and the
  bolt is judged for them alone. If it sells they're served, and otherwise they still wait.
- **There's cloth for six bolts.** The day ends when all four are served or the cloth is gone. Then
  nothing can be dyed or fed, but the last bolt can still be traced.
- **The vats** start fresh, and each bolt finds them as the last one left them, sold or not. A run
  that's stopped, left or reloaded costs nothing, and skipping to the bolt is the same as watching.
- **The sack** holds 2, 2, 3, 3, 4, 4 or 5 measures of woad, from Milk blue's room to Perse's. Feed any
  vat between runs. A measure raises Milk blue's vat by one point, and a smaller vat by more. One that
  would take a vat past fresh is refused, and stays in the sack. Undo takes back no measure or bolt.
- **"Take back a measure"** returns the latest one to the sack, free, and its vat to exactly the
  strength that it had before. Press again for the one before. A measure doesn't come back once a bolt
  has drawn on its vat, and it holds back those before it, in any vat. Like feeding, taking back can't
  be done during a run or once the day is over.
- **A test strip** is free whenever the mill could run. It shows the color and shade that the bolt's
  head would have, and goes once the threading, speed or vats change.
- **A day scores** its customers served, and then its seals, and each room shows its best ended day.
  "Start the day again" keeps only the threading and speed. It asks first if the day is part done,
  and such a day doesn't score.
- **A day is saved** with a threading and a speed of its own, first copied from its order's. It never
  changes the order. If another tab dyes, feeds, takes back a measure or restarts it during a run, that
  bolt isn't counted.

## The rules

A *span* is the cloth between two rollers. The mill follows the bolt as 800 *patches* of 5 cm, each of
which steps through *stations* that are about 5 cm apart along the threading. A patch's *ground* is its
color without any stains. *Loose* dye has soaked in, but hasn't yet turned blue.

| Rule | Proved | Only tested |
|-|-|-|
| A path that crosses itself is refused | Measured from axle to axle, no two spans touch, except at the roller between neighbors. A change that fails the crossing check changes nothing, and one that passes is made. | That the check refuses nothing needlessly. That cloth which can run doesn't cross as it's drawn, round the rollers' rims. |
| The cloth visits the rollers in the threaded order | The path runs from the feed reel, through the rollers in order, to the rinse once it's tied on. Adding, moving or removing a roller leaves the others in order. Every patch of a finished bolt has been at each station once, in order, and the stations never go back to an earlier span. | That the stations lie on their spans, leave none out, and touch every roller in turn. |
| Time follows from length and speed | A patch's time in each dip, airing and rinse is its measured length over the speed, to a millisecond. A run's time is the threading's length plus 40 m, over the speed. | Measuring the lengths, to 5 cm, and telling which spots are in a vat, the rinse or a window's breeze. That a whole run gives the shade that those times predict. |
| Only aired dye survives the rinse | Cloth starts undyed, and a drop lands with no blue. Only air turns loose dye blue, at a set rate, and time in a breeze counts double. The rinse takes all the loose dye and none of the blue, so a finished bolt has no loose dye, even in its stains. | That tied-on cloth ends with a rinse, and then only air. The proof rests on that, so it's also checked at the start of every run. |
| Deep shades need repeated dips, and vats weaken | A dip brings a patch's loose dye toward the vat's strength at a set rate, and never past it. The vat loses just what the patch gains. No vat gets stronger in a run, and a run makes no dye out of nothing. | How much a fresh vat holds, that a run takes nothing else out of it, and that the tail comes out paler. That the ground is no deeper than its dips' strengths add up to. |
| Wet spans drip on those below, and streaks can be traced | The drips are fixed before a run, and a patch is stained only where one lands. A stain is never lost, and always records which drip made it. A trace's figures for the ground and the drops add up to the patch's blue, and each is right to a tenth. | That cloth drips at all, and that every 20 cm of overhang stains the bolt. That each staining drip is shown in red. Where the drops land, how often and with how much dye. The colors and strengths that a trace gives along the way. |
| The blue has to be exact | A bolt's shade is its ground's average blue, and its fade is the gap between the deepest and palest ground, each to the nearest tenth. It sells if its shade is within one point, and never otherwise. It then gets a seal each for meeting the order's fade, meeting its time, and having no stain of half a point or more. | The number of streaks, if there are any. That each order can earn all three seals. |
| Dyeing more bolts never loses the best threading | A new bolt never lowers an order's seals. The daybook keeps the latest twelve bolts and the best one, unchanged. A sold bolt drops out only if one with more seals stays, or a later one with as many. | The bolts' numbers, and that the right one is marked "Best". |
| A day's dye, woad and cloth are accounted for | Each vat holds exactly its fresh dye, less what the counted bolts took, plus its measures, and never more than fresh. A day has at most six bolts and one sack. A measure is one point in Milk blue's vat. It's refused if the day is over, the sack is empty or the vat would pass fresh, and never otherwise. A refusal changes nothing. | How much each sack holds. That a strip matches the head, and changes nothing. |
| A day counts each bolt once | A bolt isn't counted if anything was dyed, fed, taken back or restarted during its run, and then it costs nothing. Nor is it if it began from other vats, its customer has been served or the day is over. | That nothing else spoils a run. That the page gives a run the day's vats, and counts it only when it ends. That the day's list keeps each bolt's own threading and figures. |
| A measure can be taken back | A measure that's just been fed can always be taken back, which leaves the vats, sack and bolts exactly as they were. Taking back moves only the latest measure from its vat to the sack. It never changes the threading, speed, bolts, picked customer or best day. It's refused if the day is over, or if the last thing done was a bolt that drew on that measure's vat. A refusal changes nothing. | Which measures come back after a longer mix of feeds and bolts, and that the next bolt is then the same. That it can't be used during a run, and works in an older save. |
| A day's bolt is judged for one customer | Each customer wants their share of the order's shade, rounded down, on its other terms. A bolt is judged by its own customer's terms, and nobody buys twice. The day ends when all four are served or six bolts are dyed, and no sooner. | That the page dyes for the customer it shows. That every day can earn all twelve seals. |
| The best day never gets worse | No move in a day lowers its room's best. The bolt that ends a day keeps the better of the old best and the day's score. Other bolts, feeding and restarting leave the best alone. A restart renews the vats, sack and bolts, and keeps the threading and speed. | Adding up the score. That a day leaves its order and the other rooms alone. That a restart asks first. |

Three more rules must always hold, and are only tested:

- **On a phone, held either way, every control can be scrolled to** without changing the threading. The
  tests swipe on twelve sizes of screen, with touch emulated in Chromium.
- **A run that's stopped, left or reloaded costs no dye and no cloth.** `test/leaving.py` leaves the built
  page in five ways, since only a real browser keeps a page and wakes it on Back.
- **The bolt on the table is the one that the figures beside it describe,** with or without reduced motion.

These gaps are shared by several rules:

- **Saving is only tested.** That includes finding a room's own day and daybook in the save, and making
  each change to the newest one.
- **Picking a customer, rethreading and changing speed** aren't proved to leave the rest of a day alone.
  That they don't renew its vats, cloth or sack, or raise its best, is only tested.
- **The page is only tested:** gestures, snags, all that it draws and says, and that a run uses the
  threading and speed that it shows.
- **The proofs don't rule out a panic,** since they're about calls that return.

The tests of stations, lengths, shades, drips and traces run on generated threadings in all seven
rooms. `slow/plant_mistakes.py` checks the page tests, by planting 53 display mistakes in a copy of the
project, one at a time. The tests catch them all, but were written to, so others may get through. They
can't read words that are drawn on a canvas, so of a vat's caption they see only its height and that it
changes, and of a roller's number only its height.

## Known limits

- One bad figure in a save, even a roller's place, can reset all the orders or all the days, and their
  seals and bests with them.
- Figures are rounded. A measure can be refused where they seem to fit, and "paler than the head" can
  seem 0.1 out.
- High-contrast themes hide earned seals and small swatches.
- A pinch on the dye house doesn't zoom, and can hang a roller.
- After a reload on a phone, the chosen room's tab may be out of sight.

## Where the brief was silent

- Touching counts as crossing. Cloth that scrapes woodwork, or passes within 26 cm of another
  roller's axle, is marked in red. It can still be worked on, but the mill won't run it.
- Every run for an order starts with fresh vats, and no run has any chance in it.
- Setting off for another address ends a run just as Stop does, in an order or a day. Looking at another
  browser tab doesn't: the mill waits, and then goes on.
- A bolt's shade is its average without the streaks. A stain of under half a point can be traced,
  but isn't counted as a streak.
- What a drop added is rounded so that a trace's figures sum to the strip's last blue.
- Cloth is wet for ten seconds after a dip. Wherever an unbroken 20 cm or more of it, measured along
  the cloth, hangs over cloth that its drops would stain, it drips on that, and a red plumb line shows
  it before the run. An overhang of under 20 cm may stay clean, though most of those drip too.
- The drips are at every 45 cm from the vat, and in the middle of any overhang that those miss.
- Cloth on a roller doesn't drip, and wet that only runs down to its own roller stains nothing. Cloth
  within 5 cm of a roller may count as on it.
- A span that's 40 m or more along the cloth from a drip is never under it while it drips, so it stays
  clean, though the plumb line is red.
- Rinse water doesn't drip. The trough can be dipped into early, and washes out loose dye then too.
- Cloth streams with water between its final rinse and the bolt, so a drop that lands there washes
  off. It leaves no stain and no loose dye, and its plumb line isn't red.
- Drops fall past rollers and reels, and cloth that's wound on a reel is never stained.
- An order's daybook has its latest twelve bolts, and its best one however old. The best is the sold
  bolt with the most seals, and the latest of equals. It's marked "Best", and when another takes its
  place, it leaves unless it's among the latest twelve.
- Recorded figures and seals never change, even if that threading would streak today. An older save
  may have lost the bolt that earned its seals, and then the best that it still has is marked.
- The numbers on rollers and chalk marks are never under 9 pixels, however small the picture is. A
  vat's strength is never under 11, and in a small picture its caption drops the word "strength".
- A finger on the dye house threads, and never scrolls. So the picture shrinks until it fits the screen
  whole, and leaves 64 pixels to swipe from, at its sides or else above and below.
- Undo covers the threading, but not the speed or another tab's changes. A reload, a change of order
  or a switch between the order and the day empties it.
- The browser keeps each order's threading, its speed, its seals and its daybook. If two tabs
  rethread one order, the later threading is kept, and likewise the later speed. "Thread again"
  saves both, even in a tab that shows them already.
- A saved threading that can be read, but that no player could have made, is left unthreaded.
- A day copies its order's threading and speed when it's first turned to. Choosing a room opens its
  order, and a reload returns to whichever was open last.
- A day starts with its first customer picked. Once the picked one is served, it's the first who's
  still waiting. A bolt on the table keeps its own customer's swatch and terms, whoever is picked.
- A day is part done from its first bolt until it ends. One that ends with nobody served scores too.
  No bolt in its list is marked "Best".
- A reload or a switch clears the table, but an ended day's last bolt is put back. A bolt that wasn't
  counted isn't unrolled. Another tab's picking or rethreading doesn't spoil a run.
- Any tab can take back a measure that another fed. After the last, the focus moves to the line that
  says which vat it came from.
- The feed buttons and "Take back a measure" stay still on the screen when any message comes or goes,
  even if that leaves a gap at the page's end. "Skip to the bolt" does scroll, to show how the run ended.
- A strip shows the head's ground, without any stain, as a trace's shade does.
- Days are saved apart from the orders. If a saved day's accounts don't add up, as after editing by
  hand, all the days start afresh. The browser has no lock, so if two tabs save within a few
  milliseconds of each other, one's change may be lost whole.

## The code

- `site/src/rules/` has the rules, with no vars or views. A `Threading` is wrapped round its rollers
  and measured into a `Course`, a `Mill` moves patches of cloth along that, and `verdict` judges them.
  A `Day` keeps a room's vats, sack and bolts from one run to the next.
- `workshop`, `winding` and `inspection` hold the state before, during and after a run, and `day_work`
  and `strip` hold a day's.
- `site/src/paint/` draws on the canvases, and `site/src/views/` has the markup.

The page uses Stet's look, tabs, dialog, tooltips, shortcuts, icons, data table and undo. It leaves
out toasts, since a refusal comes and goes during a drag, and so suits a fixed line above the picture.
A day's refusals have a fixed line too, under the vats that they're about.
