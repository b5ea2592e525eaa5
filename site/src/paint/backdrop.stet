// The parts of the dye house that never move. Whatever can snag the cloth is dark and outlined,
// and whatever is only scenery is faint.
import browser
import ../rules/geometry { Rect, house_height, house_width }
import ../rules/house { House, floor_level, room }
import ../rules/wrap { Spot }
import ./alcove { paint_alcove }
import ./pen { Pen, begin_picture, block, line, oval, polygon, scatter }

const thickest_beam = 60

pub fn paint_backdrop(pen: Pen, house: House) {
  begin_picture(pen, house_width)
  paint_plaster(pen)
  paint_stonework(pen)
  paint_framing(pen)
  for index, x in [118.0, 146.0, 176.0, 508.0, 538.0, 792.0, 822.0] {
    if house.windows.any(opening => F64(opening.left) < x < F64(opening.right)) { continue }
    paint_woad_bundle(pen, Spot(x, 30.0 + 18.0 * scatter(index + 1)))
  }

  paint_lamplight(pen)
  for opening in house.windows { paint_window(pen, opening) }
  paint_floor(pen)
  for timber in house.timbers {
    if timber.width() > timber.height() { paint_brackets(pen, timber) }
    paint_timber(pen, timber)
    if min(timber.width(), timber.height()) > thickest_beam { paint_alcove(pen, timber) }
  }

  paint_timber(pen, Rect(0, 0, room.left, floor_level))
  paint_timber(pen, Rect(room.right, 0, house_width, floor_level))
  paint_timber(pen, Rect(0, 0, house_width, room.top))
}

fn paint_plaster(pen: Pen) {
  block(pen, Rect(0, 0, house_width, house_height), "#cbb28c")
  for index in 0..160 {
    at = Spot(900.0 * scatter(index * 3), 452.0 * scatter(index * 3 + 1))
    size = 12.0 + 50.0 * scatter(index * 3 + 2)
    oval(pen, at, size, size * 0.5, if index % 2 == 0 { "#fff4dc0a" } else { "#6b4a2406" })
  }
}

fn paint_stonework(pen: Pen) {
  block(pen, Rect(0, 310, house_width, floor_level), "#a8957a")
  for row in 0..6 {
    var x = -30.0 * scatter(row + 1), count = 0
    while x < F64(house_width) {
      count += 1
      width = 38.0 + 34.0 * scatter(row * 50 + count)
      pen.fill_style = "hsl(36 22% {59.0 + 6.0 * scatter(row * 70 + count)}%)"
      pen.begin_path()
      pen.round_rect(x, 312 + row * 24, width - 2.5, 21.5, 5)
      pen.fill()
      x += width
    }
  }
}

// These beams are flush with the back wall and limewashed over.
fn paint_framing(pen: Pen) {
  limed = "#bda17a"
  line(pen, [Spot(0, 304), Spot(900, 304)], 13.0, limed)
  for x in [0.0, 300.0, 600.0, 900.0] {
    line(pen, [Spot(x, 0), Spot(x, 302)], 16.0, limed)
    line(pen, [Spot(x - 95.0, 0), Spot(x, 110), Spot(x + 95.0, 0)], 10.0, limed)
  }
}

fn paint_woad_bundle(pen: Pen, knot: Spot) {
  line(pen, [Spot(knot.x, 0), knot], 1.0, "#8b7150")
  for leaf in -3..=3 {
    tilt = F64(leaf) * 0.15
    color = if leaf % 2 == 0 { "#8f9a6b" } else { "#7f8f68" }
    oval(pen, knot.shifted(-20.0 * tilt.sin(), 20.0 * tilt.cos()), 3.2, 19.0, color, tilt: tilt)
  }

  line(pen, [knot.shifted(-3, 5), knot.shifted(3, 5)], 2.5, "#a9824f")
}

fn paint_lamplight(pen: Pen) {
  glow = pen.create_radial_gradient(450, 170, 60, 450, 220, 600)
  glow.add_color_stop(0, "#fff0c838")
  glow.add_color_stop(0.5, "#8a5c2a14")
  glow.add_color_stop(1, "#2a160880")
  pen.fill_style = glow
  pen.fill_rect(0, 0, house_width, house_height)
}

fn paint_window(pen: Pen, opening: Rect) {
  corner = Spot(F64(opening.left), F64(opening.bottom))
  sky = pen.create_linear_gradient(0, opening.top, 0, opening.bottom)
  sky.add_color_stop(0, "#d5e6e6")
  sky.add_color_stop(1, "#fbf0cf")
  pen.save()
  pen.begin_path()
  pen.rect(opening.left, opening.top, opening.width(), opening.height())
  pen.stroke_style = "#9a7d56"
  pen.line_width = 10
  pen.stroke()
  pen.fill_style = sky
  pen.fill()
  pen.clip()
  oval(pen, corner.shifted(50, -95), 28.0, 7.0, "#ffffffb0")
  oval(pen, corner.shifted(105, -72), 22.0, 5.0, "#ffffff90")
  oval(pen, corner.shifted(120, 4), 100.0, 38.0, "#b7c79d")
  oval(pen, corner.shifted(20, 10), 110.0, 32.0, "#dcd382")
  pen.restore()
}

fn paint_floor(pen: Pen) {
  block(pen, Rect(0, floor_level, house_width, house_height), "#302b29")
  for slab in 0..15 {
    pen.fill_style = "hsl(28 9% {27.0 + 6.0 * scatter(slab + 1)}%)"
    pen.fill_rect(slab * 60 + 1, floor_level + 1, 58, 27)
  }

  // Years of drips have left their mark.
  for splash in 1..30 {
    at = Spot(900.0 * scatter(splash * 7), F64(floor_level) + 3.0)
    oval(pen, at, 6.0 + 16.0 * scatter(splash), 2.2, "#2c4c8c70")
  }
}

fn paint_brackets(pen: Pen, shelf: Rect) {
  for x in [shelf.left + 30, shelf.right - 30] {
    top = Spot(F64(x), F64(shelf.bottom))
    polygon(
      pen,
      [top.shifted(-9, 0), top.shifted(9, 0), top.shifted(4, 22), top.shifted(-4, 22)],
      "#54382350",
    )
  }
}

fn paint_timber(pen: Pen, timber: Rect) {
  pen.save()
  pen.shadow_color = "#1e100870"
  pen.shadow_blur = 10
  block(pen, timber, "#543823")
  pen.restore()

  corner = Spot(F64(timber.left), F64(timber.top))
  (width, height) = (F64(timber.width()), F64(timber.height()))
  for grain in 4..min(timber.width(), timber.height()) by 5 {
    color = "rgb(30 16 8 / {0.08 + 0.3 * scatter(grain + timber.left)})"
    if width > height {
      line(pen, [corner.shifted(0, F64(grain)), corner.shifted(width, F64(grain))], 0.9, color)
    } else {
      line(pen, [corner.shifted(F64(grain), 0), corner.shifted(F64(grain), height)], 0.9, color)
    }
  }

  pen.stroke_style = "#2b1a0f"
  pen.line_width = 1.5
  pen.stroke_rect(corner.x, corner.y, width, height)
}
