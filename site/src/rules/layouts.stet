// The gardens that a person can start from. Each list follows the water down from its spouts.
import ./fitting { Fitting }

pub table Layout | title: Str {
  cascade        | "Cascade"
  twin_stairs    | "Twin stairs"
  bell_choir     | "Bell choir"
  mill_race      | "Mill race"
  bare_wall      | "Bare wall"
}

pub fn Layout.fittings(self) -> List<Fitting> {
  match self {
    :cascade => cascade
    :twin_stairs => stairs + stairs.map(mirrored) + fountain
    :bell_choir => bell_choir
    :mill_race => mill_race
    :bare_wall => [Fitting { kind: :spout, x: 89, notch: 4 }]
  }
}

fn mirrored(one: Fitting) -> Fitting { Fitting { ..one.flipped(), x: fitting.wall_width - one.x } }

pub const cascade: List<Fitting> = [
  Fitting { kind: :spout, x: 30, notch: 4 },
  Fitting { kind: :tube, x: 23, y: 27, scale: :small },
  Fitting { kind: :tube, x: 30, y: 50 },
  Fitting { kind: :chute, x: 41, y: 67, facing: :left, notch: 2 },
  Fitting { kind: :tube, x: 12, y: 82, notch: 5 },
  Fitting { kind: :bell, x: 29, y: 99, notch: 1, scale: :large },
  Fitting { kind: :spout, x: 76, notch: 4 },
  Fitting { kind: :wheel, x: 70, y: 36, scale: :large },
  Fitting { kind: :tube, x: 88, y: 74, facing: :left, scale: :large, notch: 4 },
  Fitting { kind: :stone, x: 68, y: 98 },
  Fitting { kind: :spout, x: 130, notch: 5 },
  Fitting { kind: :tube, x: 139, y: 28, facing: :left },
  Fitting { kind: :stone, x: 121, y: 51 },
  Fitting { kind: :bell, x: 108, y: 64, notch: 4 },
  Fitting { kind: :tube, x: 146, y: 76, facing: :left },
  Fitting { kind: :wheel, x: 125, y: 95, scale: :small },
]

const stairs: List<Fitting> = [
  Fitting { kind: :spout, x: 20, notch: 5 },
  Fitting { kind: :tube, x: 13, y: 24, scale: :small, notch: 1 },
  Fitting { kind: :tube, x: 20, y: 46, notch: 4 },
  Fitting { kind: :tube, x: 26, y: 70, scale: :large },
  Fitting { kind: :wheel, x: 42, y: 94 },
]

const fountain: List<Fitting> = [
  Fitting { kind: :spout, x: 80, notch: 5 },
  Fitting { kind: :stone, x: 80, y: 28, scale: :small },
  Fitting { kind: :tube, x: 56, y: 52 },
  Fitting { kind: :tube, x: 104, y: 52, facing: :left, notch: 5 },
  Fitting { kind: :bell, x: 73, y: 76, notch: 2 },
  Fitting { kind: :bell, x: 87, y: 76, notch: 5 },
]

const bell_choir: List<Fitting> = voice(19, 26, flow: 3, note: 1)
  + voice(46, 36, flow: 4, note: 2)
  + voice(73, 26, flow: 2, note: 3)
  + voice(100, 36, flow: 5, note: 4)
  + voice(127, 26, flow: 3, note: 5)
  + [
    Fitting { kind: :chute, x: 32, y: 74, scale: :large, notch: 2 },
    Fitting { kind: :tube, x: 72, y: 91, facing: :left, scale: :large },
    Fitting { kind: :chute, x: 130, y: 74, facing: :left, scale: :large, notch: 2 },
    Fitting { kind: :wheel, x: 109, y: 92 },
  ]

// A spout, a small tube under it, and a bell where that pours.
fn voice(x: Int, y: Int, flow: fitting.Notch, note: fitting.Notch) -> List<Fitting> {
  [
    Fitting { kind: :spout, x, notch: flow },
    Fitting { kind: :tube, x: x - 7, y, scale: :small, notch: note },
    Fitting { kind: :bell, x: x + 8, y: y + 24, notch: note },
  ]
}

const mill_race: List<Fitting> = [
  Fitting { kind: :spout, x: 16, notch: 5 },
  Fitting { kind: :chute, x: 32, y: 22, scale: :large, notch: 1 },
  Fitting { kind: :wheel, x: 52, y: 38 },
  Fitting { kind: :chute, x: 44, y: 55, facing: :left, scale: :large, notch: 1 },
  Fitting { kind: :wheel, x: 24, y: 71 },
  Fitting { kind: :chute, x: 32, y: 86, scale: :large, notch: 1 },
  Fitting { kind: :bell, x: 57, y: 98, notch: 2, scale: :large },
  Fitting { kind: :spout, x: 142, notch: 5 },
  Fitting { kind: :wheel, x: 136, y: 27, scale: :large },
  Fitting { kind: :chute, x: 128, y: 46, facing: :left, scale: :large, notch: 1 },
  Fitting { kind: :tube, x: 90, y: 64, scale: :large, notch: 5 },
  Fitting { kind: :wheel, x: 105, y: 91, scale: :large },
]
