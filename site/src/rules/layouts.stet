// The gardens that a person can start from.
import ./fitting { Fitting }

pub const cascade: List<Fitting> = [
  Fitting { kind: :spout, x: 30, notch: 4 },
  Fitting { kind: :tube, x: 23, y: 27, scale: :small },
  Fitting { kind: :tube, x: 30, y: 50 },
  Fitting { kind: :chute, x: 54, y: 67, notch: 2 },
  Fitting { kind: :tube, x: 86, y: 86, facing: :left, scale: :large, notch: 4 },
  Fitting { kind: :spout, x: 122, notch: 4 },
  Fitting { kind: :tube, x: 131, y: 28, facing: :left },
  Fitting { kind: :stone, x: 114, y: 51 },
  Fitting { kind: :tube, x: 118, y: 78 },
  Fitting { kind: :wheel, x: 97, y: 64 },
  Fitting { kind: :bell, x: 135, y: 97 },
]
