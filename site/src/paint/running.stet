// The mill at work.
import browser
import ../rules/cloth { patch_count, patch_length }
import ../rules/course { Course }
import ../rules/mill { Mill }
import ./color { Color, color_of }
import ./drops { paint_falling_drops }
import ./pen { Pen, disc, line }
import ./ribbon { cloth_width, line_of, paint_plain_cloth, paint_reel, paint_rollers, undyed }

const leader_width = 1.6

pub fn paint_run(pen: Pen, mill: Mill, creep: F64) {
  path = mill.course.path
  paint_plain_cloth(pen, line_of(path), leader_width)
  paint_falling_drops(pen, mill, creep)
  paint_patches(pen, mill, creep)

  wound = (F64(mill.steps) + creep) * F64(patch_length)
  on_feed = max(patch_count - mill.steps, 0)
  on_bolt = max(mill.steps - mill.course.stations.size, 0)
  outermost = color_of(mill.patches[max(on_bolt - 1, 0)].ground)
  paint_reel(pen, path[0], F64(on_feed) / F64(patch_count), undyed, wound: wound)
  paint_reel(pen, path[path.size - 1], F64(on_bolt) / F64(patch_count), outermost, wound: wound)
  paint_rollers(pen, path, wound: wound)
}

fn paint_patches(pen: Pen, mill: Mill, creep: F64) {
  stations = mill.course.stations
  (tail, head) = (max(mill.steps - patch_count, 0), min(mill.steps, stations.size))
  paint_plain_cloth(pen, stations[tail..head].map(station => station.at), cloth_width)
  for station in tail..head - 1 {
    index = mill.patch_at(station) else continue
    paint_patch(pen, mill.course, station, color_of(mill.patches[index].all_dye()))
  }

  // Stitches in the selvage show that the cloth is moving, even where its color is steady.
  for station in tail..head - 1 {
    if mill.patch_at(station) is some(index) and index % 16 == 0 {
      disc(pen, stations[station].at.toward(stations[station + 1].at, creep), 1.2, "#7a3020a0")
    }
  }
}

pub fn paint_patch(pen: Pen, course: Course, station: Int, color: Color) {
  line(
    pen,
    [course.stations[station].at, course.stations[station + 1].at],
    cloth_width,
    color.css(),
  )
}
