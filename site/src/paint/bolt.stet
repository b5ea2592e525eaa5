// The inspection table, where the bolt unrolls beside the customer's swatch.
import browser
import ../rules/cloth { Patch, cloth_length, patch_count }
import ../rules/dye { Dye }
import ../rules/geometry { Rect }
import ../rules/verdict { Tenths, is_streak }
import ../rules/wrap { Spot }
import ./color { Color, color_of, color_of_shade }
import ./pen { Pen, begin_picture, block, caption_size, disc, label, line, oval, polygon, scatter }

const table_width = 900
const table_height = 150

const swatch = Rect(16, 22, 118, 122)
const spread = Rect(122, 22, 872, 122)
const chalk = "#d9c7a4"

fn x_of(patch: Int) -> F64 {
  F64(spread.left) + F64(patch * spread.width()) / F64(patch_count)
}

// The patch that's this share of the way across the table.
pub fn patch_under(share: F64) -> Int {
  along = (share * F64(table_width) - F64(spread.left)) / F64(spread.width())
  (along * F64(patch_count)).to_int_clamped(0, patch_count - 1)
}

pub fn paint_table(pen: Pen, shade: Tenths) {
  begin_picture(pen, table_width)
  block(pen, Rect(0, 0, table_width, table_height), "#5a4029")
  for y in 0..table_height by 3 {
    block(pen, Rect(0, y, table_width, y + 1), "rgb(30 16 6 / {0.22 * scatter(y + 1)})")
  }

  paint_swatch(pen, color_of_shade(shade))
  label(pen, "swatch", Spot(67, 138), caption_size(pen), chalk)
  paint_ruler(pen)
}

pub fn paint_bare_table(pen: Pen) {
  label(pen, "The finished bolt unrolls here", Spot(497, 72), 17.0, "{chalk}b0")
}

fn paint_swatch(pen: Pen, color: Color) {
  block(pen, swatch, color.css())
  for y in swatch.top..swatch.bottom by 10 {
    edge = Spot(F64(swatch.left) + 0.5, F64(y))
    polygon(pen, [edge, edge.shifted(-6, 5), edge.shifted(0, 10)], color.css())
  }

  paint_weave(pen, swatch)
  line(pen, [Spot(30, 46), Spot(58, 30)], 1.4, "#e8e8ee")
  disc(pen, Spot(30, 46), 3.2, "#d9a441")
}

fn paint_ruler(pen: Pen) {
  meters = cloth_length / 100
  for meter in 0..=meters {
    tick = Spot(x_of(meter * patch_count / meters), 125)
    line(pen, [tick, tick.shifted(0, 4)], 1.0, chalk)
    if meter % 5 == 0 and 0 < meter < meters {
      label(pen, "{meter} m", tick.shifted(0, 13), caption_size(pen), chalk)
    }
  }

  label(pen, "head", Spot(144, 138), caption_size(pen), chalk)
  label(pen, "tail", Spot(862, 138), caption_size(pen), chalk)
}

pub fn paint_bolt(pen: Pen, patches: [Patch], unrolled: F64) {
  flat = (unrolled * F64(patch_count)).to_int_clamped(1, patch_count)
  pen.save()
  pen.begin_path()
  pen.rect(spread.left, 0, x_of(flat) - x_of(0), table_height)
  pen.clip()
  for index, patch in patches[..flat] {
    pen.fill_style = color_of(patch.ground).css()
    pen.fill_rect(x_of(index), spread.top, 6, spread.height())
  }

  for index, patch in patches[..flat] { paint_stains(pen, index, patch) }
  paint_weave(pen, spread)
  pen.restore()
  paint_roll(
    pen,
    x_of(flat),
    8.0 + 34.0 * (1.0 - unrolled).sqrt(),
    color_of(patches[flat - 1].ground),
  )
}

// A drop spreads across the cloth as it goes under the next roller. A chalk tick marks each streak.
fn paint_stains(pen: Pen, index: Int, patch: Patch) {
  for stain in patch.stains {
    middle = Spot(x_of(index), 62.0 + 20.0 * scatter(stain.drip + 1))
    color = color_of(Dye { blue: patch.ground.blue + stain.dye.blue })
    reach = 28.0 + 12.0 * scatter(index)
    oval(pen, middle, 5.0, reach, color.css(opacity: 0.5))
    oval(pen, middle, 3.0, reach, color.css())
  }

  if patch.stains.any(is_streak) {
    tip = Spot(x_of(index), 19)
    polygon(pen, [tip, tip.shifted(-3, -7), tip.shifted(3, -7)], "#ff9d85")
  }
}

fn paint_weave(pen: Pen, area: Rect) {
  for x in area.left..area.right by 3 {
    pen.fill_style = "rgb(255 255 255 / {0.02 + 0.02 * scatter(x)})"
    pen.fill_rect(x, area.top, 1, area.height())
  }

  for y in area.top..area.bottom by 3 {
    pen.fill_style = "rgb(0 10 40 / {0.02 + 0.05 * scatter(y)})"
    pen.fill_rect(area.left, y, area.width(), 1)
  }
}

fn paint_roll(pen: Pen, left: F64, width: F64, color: Color) {
  shading = pen.create_linear_gradient(left, 0, left + width, 0)
  shading.add_color_stop(0, color.mix(Color(0, 0, 20), 0.45).css())
  shading.add_color_stop(0.4, color.mix(Color(255, 255, 255), 0.2).css())
  shading.add_color_stop(1, color.mix(Color(0, 0, 20), 0.6).css())
  line(pen, [Spot(left + width / 2.0, 15), Spot(left + width / 2.0, 127)], 5.0, "#c08d52")
  pen.fill_style = shading
  pen.begin_path()
  pen.round_rect(left, spread.top - 1, width, spread.height() + 2, 3)
  pen.fill()
}

// The brass frame of a counting glass, over the patch that's being traced.
pub fn paint_glass(pen: Pen, patch: Int) {
  pen.begin_path()
  pen.round_rect(x_of(patch) - 9.0, spread.top - 3, 18, spread.height() + 6, 5)
  for (width, color) in [(5, "#2b1d12"), (3, "#ecc673")] {
    pen.line_width = width
    pen.stroke_style = color
    pen.stroke()
  }
}
