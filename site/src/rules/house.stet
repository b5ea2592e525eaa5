// A dye house, seen from the side: everything in it that the player can't move.
import ./cloth { Medium }
import ./dye { Amount, Liquor, per_point }
import ./geometry { Point, Rect, house_height, house_width }
import ./threading { Threading }

pub const floor_level = 452
pub const stave_thickness = 8

// Besides the player's rollers, a whole path has the feed reel and the three points of the finish.
pub const fixed_points = 4

// The space between the walls, the floor and the ceiling.
pub const room = Rect(12, 14, house_width - 12, floor_level)

// How far below a tub's rim its liquid comes.
const freeboard = 12

// How many square centimeters of drawn liquor it takes to soak one patch.
const area_per_patch = 2

// A vat's strength is in points of shade.
pub data Vat { tub: Rect, strength: Amount }

pub data House {
  feed: Point,
  vats: List<Vat>,
  trough: Rect,
  timbers: List<Rect> = [],
  // Cloth airs twice as fast in front of these.
  windows: List<Rect> = [],
}

pub fn vat_letter(index: Size) -> Text { "{Char(u8(index + 65))}" }

pub fn liquid_in(tub: Rect) -> Rect {
  Rect(
    tub.left + stave_thickness,
    tub.top + freeboard,
    tub.right - stave_thickness,
    tub.bottom - stave_thickness,
  )
}

pub fn staves_of(tub: Rect) -> List<Rect> {
  [
    Rect { ..tub, right: tub.left + stave_thickness },
    Rect { ..tub, left: tub.right - stave_thickness },
    Rect { ..tub, top: tub.bottom - stave_thickness },
  ]
}

pub fn Vat.fresh_liquor(self) -> Liquor {
  liquid = liquid_in(@tub)
  volume = liquid.width() * liquid.height() / area_per_patch
  Liquor { dye: @strength * per_point * volume, volume }
}

pub fn House.fresh_liquors(self) -> List<Liquor> { @vats.map(vat => vat.fresh_liquor()) }

// The fixed end of every path: the roller that the cloth is tied on at, the one that holds it under
// the rinse water, and the bolt. They lead toward the nearer wall.
pub fn House.finish(self) -> List<Point> {
  middle = (@trough.left + @trough.right) / 2
  outward = if middle > house_width / 2 { 1 } else { -1 }
  [
    Point(middle - 42 * outward, @trough.top - 46),
    Point(middle, @trough.bottom - 26),
    Point(middle + 40 * outward, @trough.top - 78),
  ]
}

pub fn House.bolt(self) -> Point { @finish()[2] }

pub fn House.unthreaded(self) -> Threading { Threading(@feed, @finish()) }

// Everything that cloth can't pass through.
pub fn House.solids(self) -> List<Rect> {
  @timbers + staves_of(@trough) + @vats.flat_map(vat => staves_of(vat.tub))
}

pub fn House.medium_at(self, point: Point) -> Medium {
  if @vats.find_where(vat => liquid_in(vat.tub).has(point)) is some(index) { return :vat(index) }
  if liquid_in(@trough).has(point) { :rinse } else { :air }
}
