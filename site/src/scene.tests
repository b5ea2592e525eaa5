// What the picture of the dye house shows, read back a pixel at a time.
import test_tabs { BrowserTab, TestColor, css, wait }
import ./player {
  color_at, drag, dripping_mill, dye_at, in_pixels, open_mill, point, press_at, threaded_mill,
}
import ./rules/geometry { Point }
import ./rules/orders { Order }
import ./rules/samples { finished }

with test_tabs

// The colors at each centimeter of a line, all in one frame.
fn colors_along(tab: BrowserTab, from: (Int, Int), to: (Int, Int)) -> List<TestColor> {
  wait(200ms)
  scale = in_pixels(tab, 1)
  (run, fall) = (to.0 - from.0, to.1 - from.1)
  length = max(run.abs(), fall.abs())
  List.filled_by(length, step => {
    share = F64(step) / F64(length)
    (x, y) = (F64(from.0) + F64(run) * share, F64(from.1) + F64(fall) * share)
    tab.color_at(css("#mill"), x * scale, y * scale)
  })
}

fn is_red(color: TestColor) -> Bool { color.a > 200 and color.r > color.g + 100 }

test "both spans of a crossing are marked in red, and the new one even before it's pressed" {
  tab = open_mill()
  press_at(tab, [Point(400, 250), Point(400, 100)])
  point(tab, 300, 200)
  expect not colors_along(tab, (370, 130), (350, 150)).any(is_red)
  point(tab, 200, 300)
  expect colors_along(tab, (370, 130), (350, 150)).any(is_red)
  expect not colors_along(tab, (120, 250), (140, 250)).any(is_red)
  press_at(tab, [Point(200, 300)])

  // The pointer moves off, since its preview would mark the new span too.
  point(tab, 600, 100)
  expect colors_along(tab, (370, 130), (350, 150)).any(is_red)
  expect colors_along(tab, (120, 250), (140, 250)).any(is_red)
}

test "only the span that's snagged is marked in red" {
  tab = threaded_mill()
  drag(tab, Point(450, 80), Point(600, 400))
  expect colors_along(tab, (520, 405), (520, 425)).any(is_red)
  expect not colors_along(tab, (140, 225), (140, 245)).any(is_red)
}

// Bubbles and steam are held still, so that only the liquor can change a vat's color.
fn held_still(tab: BrowserTab) -> BrowserTab {
  tab.set_reduced_motion(true)
  tab.reload()
  tab
}

test "each vat has the color of its own strength" {
  tab = held_still(open_mill())
  tab.click("Azure")

  // Both are halfway down. The first has a strength of 60, and the second of 22.
  (strong, weak) = (color_at(tab, 210, 406), color_at(tab, 680, 384))
  expect weak.b > strong.b + 20
}

test "the tail's trace shows a weaker vat and paler cloth than the head's" {
  set_time_limit(120s)
  tab = held_still(threaded_mill())
  dye_at(tab, 10)
  tab.point_at(css("#table"), in_pixels(tab, 100), 60.0)
  (vat, cloth) = (color_at(tab, 428, 400), color_at(tab, 615, 199))
  caption = colors_along(tab, (345, 465), (375, 465))
  expect colors_along(tab, (345, 465), (375, 465)) == caption

  tab.point_at(css("#table"), in_pixels(tab, 885), 60.0)
  expect color_at(tab, 428, 400).b > vat.b and color_at(tab, 615, 199).r > cloth.r
  expect colors_along(tab, (345, 465), (375, 465)) != caption
}

test "every drip that stains a bolt was ringed in red before the run" {
  set_time_limit(120s)
  rollers = [
    Point(275, 320), Point(300, 360), Point(480, 400), Point(320, 85), Point(535, 425),
    Point(475, 115), Point(580, 60), Point(625, 430), Point(625, 85), Point(820, 430),
    Point(750, 125), Point(585, 30), Point(325, 45), Point(155, 180),
  ]
  tab = open_mill()
  tab.click("Perse")
  press_at(tab, rollers)
  tab.click("Tie on")

  for speed in [26, 60] {
    tab.type("Winding speed", "{speed}")
    mill = finished(Order.perse.house(), rollers, speed)
    culprits = Set.of(mill.patches.flat_map(patch => patch.stains.map(stain => stain.drip)))
    expect culprits.size >= 4
    for drip in culprits {
      Point { x, y } = mill.drips[drip].lands_at.rounded()
      expect colors_along(tab, (x - 10, y), (x + 11, y)).any(is_red)
        or colors_along(tab, (x, y - 10), (x, y + 11)).any(is_red)
    }
  }
}

test "each streak lights up its own drip, and no other" {
  tab = dripping_mill()
  dye_at(tab, 20)
  falls = [(322, 285), (297, 272), (273, 245)]
  for guilty in falls {
    tab.click("Next streak")
    lit = falls.filter(((x, y)) => colors_along(tab, (x - 3, y), (x + 3, y)).any(is_red))
    expect lit == [guilty]
  }
}

test "a traced streak is plain until its drop lands, and stained from there on" {
  tab = dripping_mill()
  dye_at(tab, 20)

  // The third streak's drop lands at x = 273, on the way down to the vat.
  for _ in 0..3 { tab.click("Next streak") }
  expect color_at(tab, 240, 276).b == 218
  expect color_at(tab, 287, 301).b < 190
}

test "drops are seen to fall, and to stain cloth that hasn't reached the vat" {
  set_time_limit(120s)
  tab = dripping_mill()
  tab.click("Run the mill")
  wait(1.4s)
  expect colors_along(tab, (278, 297), (308, 313)).all(color => color.b > 150)
  wait(1s)

  // The cloth there is otherwise undyed, and nothing else is drawn under the highest drip.
  var is_stained = false, is_falling = false
  for _ in 0..12 {
    is_stained =
      is_stained or colors_along(tab, (278, 297), (308, 313)).any(color => color.g > color.b + 40)
    is_falling =
      is_falling or colors_along(tab, (273, 225), (273, 275)).any(color => color.a == 255)
  }

  expect is_stained and is_falling
}

test "the cloth leaves the feed reel, and builds up on the bolt" {
  tab = threaded_mill()
  tab.click("Run the mill")

  // Each line is 17 to 22 cm from a reel's axle, where an empty reel has only its spokes.
  reels = [((58, 267), (82, 267)), ((828, 285), (852, 285))]
  expect reels.map(((from, to)) => colors_along(tab, from, to).all(it => it.a == 255))
    == [true, false]
  wait(15s)
  expect reels.map(((from, to)) => colors_along(tab, from, to).all(it => it.a == 255))
    == [false, true]
}
