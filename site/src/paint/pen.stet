// Small shapes that the pictures are made of.
import browser
import math { tau }
import ../rules/geometry { Rect, house_width }
import ../rules/wrap { Spot }

pub type Pen = CanvasRenderingContext2D

// Type grows to these sizes on the screen as the picture shrinks. A numeral's is a little over 9,
// so that rounding can't take it under, and a caption's is about 9.4.
const numeral_pixels = 9.1
const reading_pixels = 11.0
const caption_pixels = 85.0 / 9.0

// These are in the picture's units, so that a caption stays in proportion to what it's on.
const smallest_caption = 11.0
const largest_caption = 19.0

// Gives the canvas one pixel for each of the screen's. Returns true if that changed its size.
pub fn fit(canvas: HTMLCanvasElement) -> Bool {
  width = (F64(canvas.client_width) * window.device_pixel_ratio).round().to_int_clamped(1)
  height = (F64(canvas.client_height) * window.device_pixel_ratio).round().to_int_clamped(1)
  if canvas.width == width and canvas.height == height { return false }
  canvas.width = width
  canvas.height = height
  true
}

// Wipes the canvas, and scales the pen so that the picture is `width` units across.
pub fn begin_picture(pen: Pen, width: Int) {
  pen.reset_transform()
  pen.clear_rect(0, 0, pen.canvas.width, pen.canvas.height)
  scale = F64(pen.canvas.width) / F64(width)
  pen.scale(scale, scale)
  pen.line_cap = :round
  pen.line_join = :round
}

pub fn block(pen: Pen, rect: Rect, color: Str) {
  pen.fill_style = color
  pen.fill_rect(rect.left, rect.top, rect.width(), rect.height())
}

pub fn oval(pen: Pen, at: Spot, radius_x: F64, radius_y: F64, color: Str, tilt: F64 = 0.0) {
  pen.fill_style = color
  pen.begin_path()
  pen.ellipse(at.x, at.y, radius_x, radius_y, tilt, 0, tau)
  pen.fill()
}

pub fn disc(pen: Pen, at: Spot, radius: F64, color: Str) { oval(pen, at, radius, radius, color) }

pub fn ring(pen: Pen, at: Spot, radius: F64, width: F64, color: Str) {
  pen.stroke_style = color
  pen.line_width = width
  pen.begin_path()
  pen.arc(at.x, at.y, radius, 0, tau)
  pen.stroke()
}

pub fn line(pen: Pen, spots: [Spot], width: F64, color: Str) {
  pen.stroke_style = color
  pen.line_width = width
  pen.begin_path()
  for spot in spots { pen.line_to(spot.x, spot.y) }
  pen.stroke()
}

pub fn dashed_line(pen: Pen, spots: [Spot], width: F64, color: Str) {
  pen.save()
  pen.set_line_dash([width * 1.5, width * 3.0])
  line(pen, spots, width, color)
  pen.restore()
}

pub fn polygon(pen: Pen, spots: [Spot], color: Str) {
  pen.fill_style = color
  pen.begin_path()
  for spot in spots { pen.line_to(spot.x, spot.y) }
  pen.fill()
}

fn set_type(pen: Pen, size: F64) {
  pen.font = "600 {size}px system-ui, sans-serif"
  pen.text_align = :center
  pen.text_baseline = :middle
}

pub fn label(pen: Pen, text: Str, at: Spot, size: F64, color: Str) {
  set_type(pen, size)
  pen.fill_style = color
  pen.fill_text(text, at.x, at.y)
}

// How many of the picture's units it takes to cover so many of the screen's pixels.
fn in_units(pen: Pen, pixels: F64) -> F64 {
  pixels * F64(house_width) / F64(pen.canvas.client_width)
}

// Captions grow as the picture shrinks, so that they can still be read on a phone.
pub fn caption_size(pen: Pen) -> F64 {
  in_units(pen, caption_pixels).clamp(smallest_caption, largest_caption)
}

// The number on a roller or a chalk mark. In a small picture it outgrows what it's written on, so
// it brings a rim of that color with it.
pub fn numeral(pen: Pen, text: Str, at: Spot, usual_size: F64, color: Str, ground: Str) {
  size = max(usual_size, in_units(pen, numeral_pixels))
  set_type(pen, size)
  if size > usual_size {
    pen.stroke_style = ground
    pen.line_width = (size - usual_size) / 2.0
    pen.stroke_text(text, at.x, at.y)
  }

  label(pen, text, at, size, color)
}

// Words on a rounded plate.
pub fn tag(pen: Pen, text: Str, at: Spot, color: Str, background: Str) {
  sized_tag(pen, text, at, caption_size(pen), color, background)
}

// A tag with a figure that has to be read. In a small picture it outgrows the other tags, so it
// grows upward and takes the `brief` wording.
pub fn reading(pen: Pen, text: Str, brief: Str, at: Spot, color: Str, background: Str) {
  usual = caption_size(pen)
  size = max(usual, in_units(pen, reading_pixels))
  wording = if size > largest_caption { brief } else { text }
  sized_tag(pen, wording, at.shifted(0, (usual - size) / 2.0), size, color, background)
}

fn sized_tag(pen: Pen, text: Str, at: Spot, size: F64, color: Str, background: Str) {
  set_type(pen, size)
  width = pen.measure_text(text).width + 14.0
  pen.fill_style = background
  pen.begin_path()
  pen.round_rect(at.x - width / 2.0, at.y - size / 2.0 - 4.0, width, size + 7.0, 5)
  pen.fill()
  label(pen, text, at, size, color)
}

// A number from 0 to 1 that looks random, but is the same in every frame.
pub fn scatter(seed: Int) -> F64 { ((F64(seed) * 12.9898).sin() * 43758.5453).floor_mod(1.0) }
