// The way that the cloth is threaded: from the feed roll, round each roller in turn, and, once it's
// tied on, through the fixed rollers of the rinse to the bolt.
import ./geometry { Point, Segment, coincide, no_fold_is_missed, no_meeting_is_missed }

// The two spans that would have met.
pub data Crossing { first: Segment, second: Segment }

// Other files can't write these fields, so every change goes through `rethread`.
pub type Threading {
  pub readonly feed: Point,
  pub readonly rollers: List<Point>,
  pub readonly finish: List<Point>,
  pub readonly is_tied: Bool,
}
  claim never_crosses(join(@feed, @rollers, @finish, @is_tied))

fn join(feed: Point, rollers: [Point], finish: [Point], is_tied: Bool) -> List<Point> {
  var path: List<Point> = [feed]
  path.extend(rollers)
  if is_tied { path.extend(finish) }
  path
}

// Span n runs from point n of the path to the next point.
pub fn span(path: [Point], index: Int) -> Segment {
  Segment { from: path[index], to: path[index + 1] }
}

// Neighboring spans always share a roller, so they only clash if one lies back along the other.
fn clash(path: [Point], earlier: Int, later: Int) -> Bool {
  if later == earlier + 1 { return span(path, earlier).folds_back(path[later + 1]) }
  span(path, earlier).meets(span(path, later))
}

pub spec fn never_crosses(path: [Point]) -> Bool {
  every later in 0..path.size - 1 {
    every earlier in 0..later { not clash(path, earlier, later) }
  }
}

fn find_crossing(path: [Point]) -> Crossing? {
  claim (result is none) == never_crosses(path)

  for later in 0..path.size - 1 {
    for earlier in 0..later {
      if clash(path, earlier, later) {
        return Crossing { first: span(path, earlier), second: span(path, later) }
      }
    }
  }

  none
}

pub fn Threading.new(feed: Point, finish: [Point]) -> Threading {
  Threading { feed, rollers: [], finish, is_tied: false }
}

// Every point that the cloth visits, in order.
pub fn Threading.path(self) -> List<Point> {
  claim result == [@feed] + @rollers + (if @is_tied { @finish } else { [] })

  join(@feed, @rollers, @finish, @is_tied)
}

// Where the cloth has been threaded as far as, before the rinse.
pub fn Threading.last_point(self) -> Point { @rollers.last() else @feed }

// Threads the cloth round just these rollers, or fails with the Crossing that this would make.
pub fn Threading.rethread(edit self, rollers: [Point], is_tied: Bool) {
  claim succeeds == never_crosses(join(old @feed, rollers, old @finish, is_tied))
  claim if fails { identical(self, old self) }
  claim if succeeds { @rollers == rollers and @is_tied == is_tied }
  claim @feed == old @feed and @finish == old @finish

  if find_crossing(join(@feed, rollers, @finish, is_tied)) is some(crossing) { fail crossing }
  @rollers = rollers
  @is_tied = is_tied
}

pub type Change =
  | insert(index: Size, at: Point)
  | move(index: Size, to: Point)
  | remove(index: Size)
  | tie
  | untie
  | clear

pub fn Threading.apply(edit self, change: Change) {
  // No change disturbs the order of the other rollers.
  spec was = old @rollers
  spec wanted = match change {
    :insert(index, at) => was[..index] + [at] + was[index..]
    :move(index, to) => was[..index] + [to] + was[index + 1..]
    :remove(index) => was[..index] + was[index + 1..]
    :tie | :untie => was
    :clear => []
  }

  spec ends_tied = change == :tie or (old @is_tied and change != :untie and change != :clear)

  claim succeeds == never_crosses([@feed] + wanted + (if ends_tied { @finish } else { [] }))
  claim if fails { identical(self, old self) }
  claim if succeeds { @rollers == wanted and @is_tied == ends_tied }
  claim @feed == old @feed and @finish == old @finish

  var rollers = copy @rollers, is_tied = @is_tied
  match change {
    :insert(index, at) => rollers.insert(index, at)
    :move(index, to) => rollers[index] = to
    :remove(index) => _ = rollers.remove(index)
    :tie => is_tied = true
    :untie => is_tied = false
    :clear => {
      rollers.clear()
      is_tied = false
    }
  }

  @rethread(rollers, is_tied)
}

// The harm that must never happen: two spans, other than neighbors, passing through one point.
pub proof fn spans_share_no_point(
  threading: Threading,
  earlier: Int,
  later: Int,
  s: Int,
  t: Int,
  whole: Int,
) {
  spec path = threading.path()

  require 0 <= earlier and earlier + 1 < later < path.size - 1

  claim not coincide(span(path, earlier), s, span(path, later), t, whole)

  if coincide(span(path, earlier), s, span(path, later), t, whole) {
    no_meeting_is_missed(span(path, earlier), s, span(path, later), t, whole)
  }
}

// Nor do neighbors share any point but the roller between them.
pub proof fn neighbors_share_only_their_roller(
  threading: Threading,
  earlier: Int,
  s: Int,
  t: Int,
  whole: Int,
) {
  spec path = threading.path()

  require 0 <= earlier < path.size - 2
  require coincide(span(path, earlier), s, span(path, earlier + 1), t, whole)

  claim s == whole and t == 0

  if s < whole or t > 0 {
    no_fold_is_missed(span(path, earlier), s, span(path, earlier + 1), t, whole)
  }
}
