// One patch's whole journey, in the colors that it had along the way.
import ../rules/drips { Drip }
import ../rules/mill { Mill }
import ../rules/tracing { looks_along_course }
import ./color { color_of }
import ./marks { ivory, warning }
import ./pen { Pen, line, ring, tag }
import ./ribbon { cloth_width, line_of, paint_plain_cloth, paint_reel, paint_rollers, undyed }
import ./running { paint_patch }

pub fn paint_retraced(pen: Pen, bolt: Mill, patch: Int) {
  path = bolt.course.path
  looks = looks_along_course(bolt, patch)
  paint_plain_cloth(pen, line_of(path), cloth_width)
  for station in 0..looks.size - 1 {
    paint_patch(pen, bolt.course, station, color_of(looks[station]))
  }

  paint_reel(pen, path[0], 0.0, undyed)
  paint_reel(pen, path[path.size - 1], 1.0, color_of(bolt.patches[patch].ground))
  for stain in bolt.patches[patch].stains { paint_culprit(pen, bolt, bolt.drips[stain.drip]) }

  // A trace names rollers by their numbers, so its tags mustn't hide those.
  paint_rollers(pen, path)
}

fn paint_culprit(pen: Pen, bolt: Mill, drip: Drip) {
  fall = [bolt.course.stations[drip.from].at, drip.lands_at]
  for (width, color) in [(5.0, ivory), (2.5, warning)] {
    line(pen, fall, width, color)
    for end in fall { ring(pen, end, 10.0, width, color) }
  }

  side = if fall[0].x > 700.0 { -1.0 } else { 1.0 }
  tag(pen, "Dripped from here", fall[0].shifted(80.0 * side, -10), ivory, warning)
  tag(pen, "Landed here", fall[1].shifted(62.0 * side, 10), ivory, warning)
}
