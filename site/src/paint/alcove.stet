// An alcove in the thickest timbers, with sacks of woad and the mill's cat. It's only scenery.
import browser
import ../rules/geometry { Rect }
import ../rules/wrap { Spot }
import ./pen { Pen, block, disc, line, oval, polygon, ring, scatter }

const ginger = "#cf8a45"

pub fn paint_alcove(pen: Pen, walls: Rect) {
  inside = Rect(walls.left, walls.top, walls.right - 14, walls.bottom - 14)
  block(pen, inside, "#2a1b11")
  for left in inside.left..inside.right - 10 by 22 {
    block(pen, Rect { ..inside, left, right: min(left + 21, inside.right) }, "#352316")
  }

  for row in 0..inside.height() / 50 {
    for x in inside.left + 26 + 20 * row..inside.right - 80 - 10 * row by 40 {
      paint_sack(pen, Spot(F64(x), F64(inside.bottom - 41 * row)), scatter(x))
    }
  }

  paint_cat(pen, Spot(F64(inside.right - 42), F64(inside.bottom)))
}

fn paint_sack(pen: Pen, base: Spot, tone: F64) {
  burlap = "hsl(36 28% {36.0 + 9.0 * tone}%)"
  pen.fill_style = burlap
  pen.begin_path()
  pen.round_rect(base.x - 19.0, base.y - 44.0, 38, 44, 13)
  pen.fill()
  polygon(pen, [base.shifted(0, -40), base.shifted(-9, -53), base.shifted(8, -52)], burlap)
  line(pen, [base.shifted(-4, -45), base.shifted(4, -45)], 1.6, "#c9b184")
  ring(pen, base.shifted(0, -21), 7.0, 2.0, "#2c4478")
}

fn paint_cat(pen: Pen, base: Spot) {
  head = base.shifted(19, -9)
  oval(pen, base.shifted(0, -11), 22.0, 11.0, ginger)
  for x in [-10.0, -3.0, 4.0] {
    line(pen, [base.shifted(x, -20), base.shifted(x + 2.0, -14)], 2.0, "#a5642b")
  }

  disc(pen, head, 9.0, "#dc9a55")
  for side in [-1.0, 1.0] {
    ear = [
      head.shifted(2.0 * side, -8),
      head.shifted(8.0 * side, -14),
      head.shifted(8.5 * side, -3),
    ]
    polygon(pen, ear, "#dc9a55")
    line(pen, [head.shifted(2.0 * side, 1), head.shifted(5.5 * side, 0)], 1.0, "#3a2412")
  }

  line(pen, [base.shifted(-20, -7), base.shifted(-26, 2), base.shifted(-22, 10)], 5.0, ginger)
}
