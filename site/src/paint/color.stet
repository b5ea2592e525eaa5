// The color of dyed cloth. The swatch, the bolt and the cloth in the mill all get theirs here.
import ../rules/dye { Dye, in_points }
import ../rules/verdict { Tenths }

pub data Color { red: F64, green: F64, blue: F64 }

// Each blue, after the shade in points that it stands for.
const blues = [
  (0.0, Color(243, 236, 218)),
  (10.0, Color(206, 221, 224)),
  (20.0, Color(168, 199, 219)),
  (36.0, Color(116, 163, 203)),
  (53.0, Color(68, 120, 180)),
  (76.0, Color(37, 70, 138)),
  (94.0, Color(24, 40, 92)),
  (130.0, Color(11, 15, 38)),
]

pub const fresh_green = Color(196, 204, 58)
const deep_green = Color(62, 122, 72)

pub fn Color.new(red: F64, green: F64, blue: F64) -> Color { Color { red, green, blue } }

pub fn Color.mix(self, other: Color, share: F64) -> Color {
  part = share.clamp(0.0, 1.0)
  Color(
    @red + (other.red - @red) * part,
    @green + (other.green - @green) * part,
    @blue + (other.blue - @blue) * part,
  )
}

pub fn Color.css(self, opacity: F64 = 1.0) -> Text {
  "rgb({@red.round()} {@green.round()} {@blue.round()} / {opacity})"
}

fn blue_at(points: F64) -> Color {
  above = blues.find_where(((shade, _)) => shade > points) else return blues[blues.size - 1].1
  ((low, paler), (high, deeper)) = (blues[above - 1], blues[above])
  paler.mix(deeper, (points - low) / (high - low))
}

pub fn color_of_shade(shade: Tenths) -> Color { blue_at(F64(max(shade, 0)) / 10.0) }

// Loose dye lies over the blue as a green, which fades as the air turns it.
pub fn color_of(dye: Dye) -> Color {
  green = fresh_green.mix(deep_green, in_points(dye.blue) / 70.0)
  blue_at(in_points(dye.blue)).mix(green, 1.0 - (-in_points(dye.loose) / 11.0).exp())
}
