// What each event sounds like. Tubes and bells share a pentatonic scale, so any garden is in tune.
import shading
import ./rules/event { Event }
import ./rules/fitting { Notch, Scale, wall_width }

// A sine wave that dies away in `seconds`, while its pitch is multiplied by `bend`. `pan` runs from
// -1 on the left to 1 on the right.
pub data Tone { hertz: F64, volume: F64, seconds: F64, pan: F64, bend: F64 = 1.0 }

table bell_hertz(note: Notch) -> F64 {
  1 => 587.3
  2 => 659.3
  3 => 784.0
  4 => 880.0
  5 => 987.8
}

table octave(scale: Scale) -> F64 {
  :small  => 2.0
  :medium => 1.0
  :large  => 0.5
}

table tube_hertz(scale: Scale) -> F64 {
  :small  => 587.3
  :medium => 440.0
  :large  => 293.7
}

pub fn of(event: Event) -> List<Tone> {
  match event {
    :knock(tube) => knock(tube_hertz(tube.scale), pan_at(F64(tube.x)))
    :chime(bell) => chime(bell_hertz(bell.notch) * octave(bell.scale), pan_at(F64(bell.x)))
    :plop(x) => plop(x)
    :splash(_, _) => []
  }
}

fn pan_at(x: F64) -> F64 { (x / wall_width * 1.4 - 0.7).clamp(-1.0, 1.0) }

// A hollow note, with a click on top of it and a thud below.
fn knock(hertz: F64, pan: F64) -> List<Tone> {
  [
    Tone { hertz, volume: 0.25, seconds: 0.28, pan, bend: 0.96 },
    Tone { hertz: hertz * 2.9, volume: 0.12, seconds: 0.07, pan },
    Tone { hertz: hertz * 0.45, volume: 0.12, seconds: 0.09, pan, bend: 0.7 },
  ]
}

fn chime(hertz: F64, pan: F64) -> List<Tone> {
  [
    Tone { hertz, volume: 0.045, seconds: 3.0, pan },
    Tone { hertz: hertz * 2.76, volume: 0.012, seconds: 1.2, pan },
  ]
}

// Only some drops trap a bubble, whose pitch rises as it nears the surface.
fn plop(x: F32) -> List<Tone> {
  luck = F64(shading.fract(x * 97))
  if luck > 0.2 { return [] }
  [
    Tone {
      hertz: 500.0 + luck * 4500.0,
      volume: 0.016,
      seconds: 0.09,
      pan: pan_at(F64(x)),
      bend: 1.8,
    },
  ]
}
