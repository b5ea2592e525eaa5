# Threading the Woad Mill

A puzzle about dyeing. Cloth leaves a woad vat yellowish green, and turns blue only in the air. Lead
forty meters of it round a cramped dye house, so that it reaches the bolt in exactly the customer's
blue. There are seven orders, from milk blue to perse, each in a different room.

It's a web page written in Stet, and drawn on 2D canvases. Stet's pages are experimental, and this
one has been tried only in Chromium.

    stet run --watch    # serves the page, and needs Node 22.15 or later
    stet test           # runs the tests, which need Chromium
    stet prove          # proves the claims
    stet release        # writes the site to site/dist

## How to play

1. **Thread.** Press on the wall to hang each roller, and on the rinse to tie on. Drag a roller to
   move it, or pull on the cloth to add one. Chalk marks show the way in the first room.
2. **Choose a speed.** The strip under the picture times every dip and airing, and plumb lines show
   where the wet cloth will drip.
3. **Run the mill.** The vats weaken, the drops fall, and the bolt unrolls beside the swatch.
4. **Trace.** Point at a streak to see the span that it dripped from. Point anywhere on the bolt to
   see the colors that the spot had along its way, and how strong it found each vat.

A bolt sells if its shade is within one point of the swatch. It then earns a seal each for being
even, free of streaks and on time. "How to dye" on the page has the rates and the keys.

## The rules

| Rule | Proved | Only tested |
|-|-|-|
| A path that crosses itself is refused | In any threading, measured from axle to axle, spans that aren't neighbors share no point. A change is refused just when the crossing check finds a clash, and then nothing changes. | That the check refuses nothing needlessly, and catches a span that folds back on its neighbor. That unsnagged cloth doesn't cross as it's drawn, round the rollers' rims. |
| The cloth visits the rollers in the threaded order | The path is the feed reel, the rollers in order and, once tied on, the rinse. Adding, moving or removing one leaves the others in order. | That the measured cloth follows this path. |
| Time follows from length and speed | A length's time is that length over the speed, to a millisecond. | Measuring the lengths, to 5 cm. That a run gives the shade that those times predict. |
| Only aired dye survives the rinse | Nothing but air changes the blue in a patch of cloth or its stains, and the rinse takes all the loose dye and none of the blue. At each step of a run, only cloth that's in the air changes its ground blue. | That all of the cloth goes through the rinse, and how fast it airs. |
| Deep shades need repeated dips, and vats weaken | A dip never raises the cloth's loose dye past the vat's strength, and the vat loses just what the cloth gains. | How fast cloth soaks, and that the tail comes out paler. |
| Wet spans drip on those below, and streaks can be traced | | Where drops land, which patches they stain, and what the trace says. |
| The blue has to be exact | A bolt sells just when its measured shade is within one point. Recording a worse bolt never lowers an order's best. | Measuring the bolt, and its seals. That each order can earn all three. |

Gestures, saving, and all that the page draws and says are only tested.

## Where the brief was silent

- Touching counts as crossing. Cloth that scrapes woodwork, or passes within 26 cm of another
  roller's axle, is marked in red. It can still be worked on, but the mill won't run it.
- Every run starts with fresh vats, and has no chance in it.
- A bolt's shade is its average without the streaks. A stain of under half a point can be traced,
  but isn't counted as a streak.
- Rinse water doesn't drip. The trough can be dipped into early, and washes out loose dye then too.
- Cloth streams with water between its final rinse and the bolt, so a drop that lands there washes
  off. It leaves no stain and no loose dye, and its plumb line isn't red.
- The browser keeps each order's threading, its best sale and its last twelve bolts. If two tabs
  rethread one order, the later threading is kept.

## The code

- `site/src/rules/` has the rules, with no vars or views. A `Threading` is wrapped round its rollers
  and measured into a `Course`, a `Mill` moves patches of cloth along that, and `verdict` judges them.
- `workshop`, `winding` and `inspection` hold the state before, during and after a run.
- `site/src/paint/` draws on the canvases, and `site/src/views/` has the markup.

The page uses Stet's look, tabs, dialog, tooltips, shortcuts, icons, data table and undo. It leaves
out toasts, since a refusal comes and goes during a drag, and so suits a fixed line above the picture.
