// The order book: seven blues, each to be dyed in a different room of the mill.
import json { Json }
import ./geometry { Point, Rect }
import ./house { House, Vat, floor_level }
import ./verdict { Terms }

// Shade and fade are in tenths of a point.
pub table Order | title: Str      | rollers: Int | shade: Int | fade: Int | seconds: Int {
  milk          | "Milk blue"     | 4            | 200        | 20        | 210
  watchet       | "Watchet"       | 6            | 360        | 30        | 220
  plunket       | "Plunket"       | 8            | 440        | 35        | 215
  azure         | "Azure"         | 9            | 530        | 45        | 275
  coventry      | "Coventry blue" | 10           | 620        | 55        | 240
  mazarine      | "Mazarine"      | 12           | 760        | 65        | 275
  perse         | "Perse"         | 14           | 940        | 85        | 360
}

pub Order is Json

pub fn Order.terms(self) -> Terms { Terms { shade: @shade, fade: @fade, seconds: @seconds } }

pub fn Order.next(self) -> Order? { Order.all.get(Int(self) + 1) }

fn tub(left: Int, right: Int, height: Int, standing_on: Int = floor_level) -> Rect {
  Rect(left, standing_on - height, right, standing_on)
}

pub fn Order.house(self) -> House {
  match self {
    :milk => House {
      feed: Point(70, 250),
      vats: [Vat { tub: tub(180, 440, 120), strength: 26 }],
      trough: tub(750, 850, 72),
    }
    :watchet => House {
      feed: Point(70, 230),
      vats: [Vat { tub: tub(170, 560, 120), strength: 24 }],
      trough: tub(750, 850, 72),
      timbers: [Rect(630, 14, 654, 200)],
    }
    :plunket => House {
      feed: Point(230, 250),
      vats: [
        Vat { tub: tub(310, 550, 120), strength: 28 },
        Vat { tub: tub(620, 860, 120), strength: 28 },
      ],
      trough: tub(50, 150, 72),
      timbers: [Rect(12, 14, 330, 110)],
    }
    :azure => House {
      feed: Point(60, 220),
      vats: [
        Vat { tub: tub(120, 230, 95), strength: 60 },
        Vat { tub: tub(290, 700, 140), strength: 22 },
      ],
      trough: tub(760, 860, 72),
      timbers: [Rect(250, 14, 274, 170)],
    }
    :coventry => House {
      feed: Point(60, 290),
      vats: [
        Vat { tub: tub(120, 400, 110), strength: 34 },
        Vat { tub: tub(450, 730, 110), strength: 34 },
      ],
      trough: tub(760, 860, 72),
      timbers: [Rect(12, 206, 230, 226), Rect(330, 206, 560, 226), Rect(660, 206, 888, 226)],
      windows: [Rect(60, 50, 210, 180), Rect(680, 50, 830, 180)],
    }
    :mazarine => House {
      feed: Point(60, 300),
      vats: [
        Vat { tub: tub(130, 480, 110), strength: 30 },
        Vat { tub: tub(600, 870, 100, standing_on: 220), strength: 38 },
      ],
      trough: tub(760, 860, 72),
      timbers: [Rect(580, 220, 888, 240), Rect(12, 14, 250, 200)],
    }
    :perse => House {
      feed: Point(220, 270),
      vats: [
        Vat { tub: tub(270, 560, 130), strength: 27 },
        Vat { tub: tub(590, 880, 130), strength: 30 },
      ],
      trough: tub(50, 150, 72),
      timbers: [Rect(563, 170, 587, 452), Rect(160, 170, 330, 190)],
      windows: [Rect(50, 40, 190, 150)],
    }
  }
}
