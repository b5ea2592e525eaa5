// A threaded path, measured out into the places where a patch of cloth can be.
import ./cloth { Length, Medium, Stay, patch_length }
import ./dye { Milliseconds }
import ./geometry { Point }
import ./house { House }
import ./wrap { Bend, Spot, wrap }

pub data Station { at: Spot, span: Size, medium: Medium, is_breezy: Bool }

// One dip, airing or rinse. It covers the stations from `start` up to, but not including, `end`.
pub data Stretch { medium: Medium, start: Size, end: Size }

pub data Course { path: List<Point>, stations: List<Station> = [], stretches: List<Stretch> = [] }

pub fn Station.stay(self, time: Milliseconds) -> Stay {
  Stay { medium: @medium, time, is_breezy: @is_breezy }
}

pub fn Stretch.length(self) -> Length { (@end - @start) * patch_length }

pub fn Course.length(self) -> Length { @stations.size * patch_length }

pub fn Course.dip_count(self) -> Int { @stretches.count(stretch => stretch.medium is :vat(_)) }

// The last station that's under rinse water, if there's only air from there on. Cloth that isn't
// tied on may have none.
pub fn Course.final_rinse(self) -> Size? {
  last_wet = try @stations.find_last_where(station => station.medium != :air)
  if @stations[last_wet].medium == :rinse { last_wet } else { none }
}

// The positions of the stretches that can change the cloth. Air can't, unless it follows a dip.
pub fn Course.telling_stretches(self) -> List<Int> {
  List.filled_by(@stretches.size, index => Int(index)).filter(index => {
    @stretches[index].medium != :air or (index > 0 and @stretches[index - 1].medium is :vat(_))
  })
}

pub fn Course.new(house: House, path: [Point]) -> Course {
  marks = mark_centimeters(house, wrap(path))
  var course = Course { path }, first = 0
  for index, mark in marks {
    if marks.get(index + 1)?.medium != mark.medium {
      course.add_stretch(marks[first..=index])
      first = index + 1
    }
  }

  course
}

// Each stretch is rounded to whole patches by itself, so that lengthening one can't alter another.
fn Course.add_stretch(edit self, marks: [Station]) {
  count = max((marks.size + patch_length / 2) / patch_length, 1)
  @stretches.push(Stretch {
    medium: marks[0].medium,
    start: @stations.size,
    end: @stations.size + count,
  })

  for index in 0..count {
    @stations.push(marks[(2 * index + 1) * marks.size / (2 * count)])
  }
}

fn mark_centimeters(house: House, bends: [Bend]) -> List<Station> {
  var marks = List<Station>(), along = 0.5
  for index in 1..bends.size {
    (from, to) = (bends[index - 1], bends[index])
    length = from.at.distance_to(to.at)
    while along < length {
      marks.push(station_at(house, from.at.toward(to.at, along / length), from.span))
      along += 1.0
    }

    along -= length
  }

  marks
}

fn station_at(house: House, at: Spot, span: Size) -> Station {
  point = at.rounded()
  medium = house.medium_at(point)
  is_breezy = medium == :air and house.windows.any(window => window.has(point))
  Station { at, span, medium, is_breezy }
}
