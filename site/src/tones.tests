import ./rules/fitting { Fitting }

test "a larger tube knocks lower, and each is heard on its own side" {
  small = of(:knock(Fitting { kind: :tube, x: 20, scale: :small }))[0]
  large = of(:knock(Fitting { kind: :tube, x: 140, scale: :large }))[0]
  expect large.hertz < small.hertz and small.pan < 0.0 < large.pan
}

test "a bell's note rises with its notch" {
  pitches =
    List.filled_by(5, k => of(:chime(Fitting { kind: :bell, x: 80, notch: k + 1 }))[0].hertz)
  for k in 1..5 { expect pitches[k - 1] < pitches[k] }
}
