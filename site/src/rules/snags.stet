// Places where cloth would catch. A snagged threading can still be worked on, since getting from
// one good threading to another often means passing through a bad one, but the mill won't run it.
import ./geometry { Point, Rect, Segment }
import ./house { House }
import ./threading { span }
import ./wrap { wrap }

// This leaves room for cloth on the near side of both rollers, and a gap between the two.
const clearance = 26.0

pub type Obstacle = woodwork(Rect) | roller(Point)
pub data Snag { span: Size, on: Obstacle }

pub fn find_snags(house: House, path: [Point]) -> List<Snag> {
  scrapes(house.solids(), path) + rubs(path)
}

fn scrapes(solids: [Rect], path: [Point]) -> List<Snag> {
  bends = wrap(path)
  var snags = List<Snag>()
  for index in 1..bends.size {
    piece = Segment { from: bends[index - 1].at.rounded(), to: bends[index].at.rounded() }
    for solid in solids {
      snag = Snag { span: bends[index - 1].span, on: :woodwork(solid) }
      if piece.enters(solid) and not snags.has(snag) { snags.push(snag) }
    }
  }

  snags
}

fn rubs(path: [Point]) -> List<Snag> {
  var snags = List<Snag>()
  for index in 0..path.size - 1 {
    for other, roller in path {
      is_own = other == index or other == index + 1
      if not is_own and span(path, index).distance_to(roller) < clearance {
        snags.push(Snag { span: index, on: :roller(roller) })
      }
    }
  }

  snags
}
