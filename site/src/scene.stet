// Puts the picture of the dye house together from the page's state, from back to front.
import ./inspection
import ./paint/drops { paint_plumb_lines }
import ./paint/marks
import ./paint/pen { Pen, begin_picture }
import ./paint/retraced { paint_retraced }
import ./paint/ribbon { cloth_width, line_of, paint_plain_cloth, paint_reel, paint_rollers, undyed }
import ./paint/running { paint_run }
import ./paint/tubs { paint_liquids, paint_tub_backs }
import ./rules/geometry { house_width }
import ./rules/tracing { liquors_met }
import ./winding
import ./workshop

pub fn paint_scene(pen: Pen, seconds: F64) {
  begin_picture(pen, house_width)
  paint_tub_backs(pen, workshop.house)
  if winding.current is some(run) {
    paint_liquids(pen, workshop.house, run.mill.liquors, seconds)
    paint_run(pen, run.mill, run.creep)
  } else if inspection.bolt is some(bolt) and inspection.traced is some(patch) {
    paint_liquids(pen, workshop.house, liquors_met(bolt.mill, patch), seconds)
    paint_retraced(pen, bolt.mill, patch)
  } else {
    paint_at_rest(pen, seconds)
  }
}

fn paint_at_rest(pen: Pen, seconds: F64) {
  house = workshop.house
  editor = workshop.editor
  threading = editor.threading
  paint_liquids(pen, house, workshop.liquors, seconds)
  if not threading.is_tied {
    if workshop.order == :milk { marks.paint_chalk_guide(pen, threading) }
    marks.paint_loose_end(pen, threading, seconds)
  }

  paint_plumb_lines(pen, workshop.course, workshop.drips)
  paint_plain_cloth(pen, line_of(workshop.path), cloth_width)
  marks.paint_snags(pen, workshop.path, workshop.snags)
  paint_reel(pen, house.feed, 1.0, undyed)
  paint_reel(pen, house.bolt(), 0.0, undyed)
  paint_rollers(pen, [house.feed] + threading.rollers + threading.finish)
  if editor.selected is some(index) { marks.paint_selection(pen, threading.rollers[index]) }
  if editor.refusal is some(:crossing(crossing)) { marks.paint_crossing(pen, crossing) }
}
