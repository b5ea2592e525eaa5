// A threaded path, measured out into the places where a patch of cloth can be.
import ./cloth { Length, Medium, Stay, patch_length }
import ./dye { Milliseconds }
import ./geometry { Point }
import ./house { House }
import ./wrap { Bend, Spot, takes_spans_in_turn, wrap }

pub data Station { at: Spot, span: Size, medium: Medium, is_breezy: Bool }

// One dip, airing or rinse. It covers the stations from `start` up to, but not including, `end`.
pub data Stretch { medium: Medium, start: Size, end: Size }

pub type Course {
  pub readonly path: List<Point>,
  pub readonly stations: List<Station> = [],
  pub readonly stretches: List<Stretch> = [],
}
  // The stretches lie end to end, from the first station to the last.
  claim every i, stretch in @stretches {
    stretch.start == (if i == 0 { 0 } else { @stretches[i - 1].end })
      and stretch.start < stretch.end <= @stations.size
  }
  claim (@stretches.last()?.end else 0) == @stations.size
  claim every stretch in @stretches {
    every place in stretch.start..stretch.end { @stations[place].medium == stretch.medium }
  }

// The cloth never goes back to a span that it has left.
pub spec fn is_in_order(stations: [Station]) -> Bool {
  every later in 0..stations.size {
    every earlier in 0..later { stations[earlier].span <= stations[later].span }
  }
}

// A station is on one of the path's spans, and in whatever the house has at that spot.
pub spec fn is_placed(station: Station, house: House, spans: Int) -> Bool {
  station.span < spans and station.medium == house.medium_at(station.at.rounded())
}

pub fn Station.stay(self, time: Milliseconds) -> Stay {
  // The mill's claims call this too, so they wouldn't notice a slip here.
  claim result.medium == @medium and result.time == time and result.is_breezy == @is_breezy

  Stay { medium: @medium, time, is_breezy: @is_breezy }
}

pub fn Stretch.length(self) -> Length { (@end - @start) * patch_length }

pub fn Course.length(self) -> Length { @stations.size * patch_length }

pub fn Course.dip_count(self) -> Int { @stretches.count(stretch => stretch.medium is :vat(_)) }

// The last station that's under rinse water, if there's only air from there on. Cloth that isn't
// tied on may have none.
pub fn Course.final_rinse(self) -> Size? {
  claim if result is some(rinse) {
    rinse < @stations.size
      and @stations[rinse].medium == :rinse
      and every later in rinse + 1..@stations.size { @stations[later].medium == :air }
  }

  last_wet = try @stations.find_last_where(station => station.medium != :air)
  if @stations[last_wet].medium == :rinse { last_wet } else { none }
}

// The positions of the stretches that can change the ground. Air can't, unless it follows a dip.
pub fn Course.telling_stretches(self) -> List<Int> {
  List.filled_by(@stretches.size, index => Int(index)).filter(index => {
    @stretches[index].medium != :air or (index > 0 and @stretches[index - 1].medium is :vat(_))
  })
}

pub fn Course.new(house: House, path: [Point]) -> Course {
  claim result.path == path and is_in_order(result.stations)
  claim every station in result.stations { is_placed(station, house, path.size - 1) }

  marks = mark_centimeters(house, wrap(path))
  var course = Course { path }, first = 0
  for index, mark in marks {
    invariant 0 <= first <= index and course.path == path and is_in_order(course.stations)
    invariant every i in first..min(index + 1, marks.size) {
      marks[i].medium == marks[first].medium
    }

    if marks.get(index + 1)?.medium != mark.medium {
      course.add_stretch(marks[first..=index])
      first = index + 1
    }
  }

  course
}

// Each stretch is rounded to whole patches by itself, so that lengthening one can't alter another.
fn Course.add_stretch(edit self, marks: [Station]) {
  proved require marks.size > 0 and every mark in marks { mark.medium == marks[0].medium }
  proved require is_in_order(@stations) and is_in_order(marks)
  proved require every station in @stations { station.span <= marks[0].span }
  claim @path == old @path and is_in_order(@stations)
  claim every i, station in @stations {
    if i < old @stations.size {
      identical(station, (old @stations)[i])
    } else {
      any mark in marks { identical(station, mark) }
    }
  }

  count = max((marks.size + patch_length / 2) / patch_length, 1)
  @stretches.push(Stretch {
    medium: marks[0].medium,
    start: @stations.size,
    end: @stations.size + count,
  })

  for index in 0..count {
    @stations.push(marks[(2 * index + 1) * marks.size / (2 * count)])
  }
}

fn mark_centimeters(house: House, bends: [Bend]) -> List<Station> {
  proved require takes_spans_in_turn(bends)
  claim is_in_order(result)
  claim every mark in result { is_placed(mark, house, (bends.last()?.span else -1) + 1) }

  var marks = List<Station>(), along = 0.5
  for index in 1..bends.size {
    (from, to) = (bends[index - 1], bends[index])
    length = from.at.distance_to(to.at)
    while along < length {
      invariant is_in_order(marks)
      invariant every mark in marks { is_placed(mark, house, from.span + 1) }

      marks.push(station_at(house, from.at.toward(to.at, along / length), from.span))
      along += 1.0
    }

    along -= length
  }

  marks
}

fn station_at(house: House, at: Spot, span: Size) -> Station {
  point = at.rounded()
  medium = house.medium_at(point)
  is_breezy = medium == :air and house.windows.any(window => window.has(point))
  Station { at, span, medium, is_breezy }
}
