// The vats and the rinse trough, cut away so that the cloth shows inside them.
import browser
import ../rules/dye { Liquor, in_points }
import ../rules/geometry { Rect }
import ../rules/house { House, liquid_in, staves_of, vat_letter }
import ../rules/wrap { Spot }
import ../words
import ./color { Color }
import ./pen { Pen, block, disc, oval, reading, ring, scatter, tag }

const spent_liquor = Color(150, 138, 104)
const strong_liquor = Color(104, 122, 22)
const water = Color(132, 190, 200)
const lettering = "#f3ead2"
const plate = "#1d1815e0"

pub fn paint_tub_backs(pen: Pen, house: House) {
  for tub in house.vats.map(vat => vat.tub) + [house.trough] {
    block(pen, tub, "#3f2a1a")
    for left in tub.left..tub.right - 8 by 17 {
      stave = Rect { ..tub, left, right: min(left + 16, tub.right) }
      block(pen, stave, "hsl(28 38% {24.0 + 6.0 * scatter(left)}%)")
    }
  }
}

// A vat's liquor turns from green to dun as it's used up.
pub fn paint_liquids(pen: Pen, house: House, liquors: [Liquor], seconds: F64) {
  for index, vat in house.vats {
    strength = in_points(liquors[index].strength())
    paint_liquid(
      pen,
      liquid_in(vat.tub),
      spent_liquor.mix(strong_liquor, (strength - 12.0) / 20.0),
      seconds,
    )
    paint_ferment(pen, liquid_in(vat.tub), seconds)
    paint_staves(pen, vat.tub)
    (name, figure) = ("Vat {vat_letter(index)}", words.strength(liquors[index]))
    reading(
      pen,
      "{name} · strength {figure}",
      "{name} · {figure}",
      below(vat.tub),
      lettering,
      plate,
    )
  }

  paint_liquid(pen, liquid_in(house.trough), water, seconds)
  paint_staves(pen, house.trough)
  tag(pen, "Rinse", below(house.trough), lettering, plate)
}

fn below(tub: Rect) -> Spot {
  Spot(F64(tub.left + tub.right) / 2.0, F64(tub.bottom) + 13.0)
}

fn paint_liquid(pen: Pen, liquid: Rect, color: Color, seconds: F64) {
  depths = pen.create_linear_gradient(0, liquid.top, 0, liquid.bottom)
  depths.add_color_stop(0, color.css(opacity: 0.92))
  depths.add_color_stop(1, color.mix(Color(10, 40, 30), 0.45).css(opacity: 0.88))
  pen.fill_style = depths
  pen.begin_path()
  for x in liquid.left..liquid.right + 6 by 6 {
    pen.line_to(x, F64(liquid.top) + 0.8 * (F64(x) / 11.0 + seconds * 1.8).sin())
  }

  pen.line_to(liquid.right, liquid.bottom)
  pen.line_to(liquid.left, liquid.bottom)
  pen.fill()
}

// Rising bubbles, steam, and the blue froth that dyers call the flower.
fn paint_ferment(pen: Pen, liquid: Rect, seconds: F64) {
  for left in liquid.left + 6..liquid.right - 16 by 14 {
    surface = Spot(F64(left) + 10.0 * scatter(left), F64(liquid.top))
    age = (seconds * 0.12 + scatter(left + 1)).floor_mod(1.0)
    depth = (1.0 - age) * F64(liquid.height() - 4)
    ring(pen, surface.shifted(2.0 * (age * 14.0).sin(), depth), 1.0 + age, 0.7, "#eef5b040")
    steam = surface.shifted(8.0 * (age * 5.0).sin(), -14.0 - 60.0 * age)
    disc(pen, steam, 8.0 + 16.0 * age, "rgb(255 250 235 / {0.2 * age * (1.0 - age)})")
    if scatter(left + 2) > 0.4 {
      oval(pen, surface, 7.0, 2.0, "#2b3f7d")
      disc(pen, surface.shifted(2, -1.5), 2.2, "#6b62a8")
    }
  }
}

fn paint_staves(pen: Pen, tub: Rect) {
  pen.stroke_style = "#2b1a0f"
  pen.line_width = 1.2
  for stave in staves_of(tub) {
    block(pen, stave, "#8a5c32")
    pen.stroke_rect(stave.left, stave.top, stave.width(), stave.height())
  }

  for x in [tub.left - 2, tub.right - 1] {
    for y in [tub.top + 12, tub.bottom - 24] { block(pen, Rect(x, y, x + 3, y + 9), "#26262b") }
  }
}
