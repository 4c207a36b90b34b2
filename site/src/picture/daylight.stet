// The sky, and the light that falls on everything under it. A day lasts five minutes.
import math { tau }
import shading { Rgb, Vec2, direction, exp, floor, fract, noise, rgb, sin, smoothstep, vec2, white }
import ./brush { Brush, mottle }
import ./lanterns

const day_seconds: F32 = 300

// `lamps` rises from 0 to 1 as the lanterns are lit at dusk, and `night` follows it.
pub data Daylight { lamps: F32, night: F32, ambient: Rgb, zenith: Rgb, horizon: Rgb, moon: Vec2 }

// The garden opens in the morning, and its days are longer than its nights.
pub fn Daylight.new(time: F32) -> Daylight {
  orbit = direction(time / day_seconds * tau + 0.15)
  (day, night) = (smoothstep(-0.35, 0.35, orbit.y), smoothstep(-0.35, -0.7, orbit.y))
  Daylight {
    lamps: smoothstep(-0.15, -0.55, orbit.y),
    night,
    ambient: rgb(1, 0.62, 0.46).mix(rgb(0.92, 0.96, 0.96), day).mix(rgb(0.11, 0.21, 0.37), night),
    zenith: rgb(0.22, 0.2, 0.42).mix(rgb(0.3, 0.56, 0.76), day).mix(rgb(0.004, 0.01, 0.04), night),
    horizon: rgb(1, 0.48, 0.24).mix(rgb(0.86, 0.88, 0.74), day).mix(rgb(0.025, 0.055, 0.12), night),
    moon: vec2(80 + orbit.x * 110, 12 + orbit.y * 21),
  }
}

// The light at a place. By day it comes through leaves, in patches that drift with the breeze.
pub fn Daylight.on(self, at: Vec2, time: F32) -> Rgb {
  slanted = vec2(at.x - at.y * 0.6, at.y * 0.6)
  breeze = vec2(sin(time * 0.5), sin(time * 0.37)) * 0.14
  gaps = noise(slanted * 0.035 + time * 0.01) * 0.65 + noise(slanted * 0.16 + breeze) * 0.35
  sunny = smoothstep(0.34, 0.6, gaps) * (1 - @night * 0.6)
  @ambient * rgb(0.82, 0.92, 1).mix(rgb(1.45, 1.3, 1.05), sunny)
    + lanterns.light_on(at, time) * @lamps
}

pub fn Daylight.sky_at(self, brush: Brush, at: Vec2) -> Rgb {
  clear = @zenith.mix(@horizon, smoothstep(-50, 36, at.y)) + @night_lights(brush, at) * @night
  cloud = smoothstep(0.5, 0.8, mottle(at * vec2(0.018, 0.09) + vec2(brush.time * 0.008, 0)))
  var color = clear.mix(@horizon * 1.15, cloud * 0.7)

  // Three ranges of hills, each with mist at its foot.
  for range in 0..3 {
    near = F32(range)
    ridge = near * 20
      - 16
      + noise(vec2(at.x * 0.018 + near * 7, near)) * 40
      + noise(vec2(at.x * 0.09, near)) * 5
    mist = 0.4 - near * 0.16 + smoothstep(0, 34, at.y - ridge) * (0.45 - near * 0.2)
    hill = (@ambient * rgb(0.04, 0.2 - near * 0.03, 0.36 - near * 0.11)).mix(@horizon, mist)
    color = color.mix(hill, brush.coverage(ridge - at.y))
  }

  color
}

fn Daylight.night_lights(self, brush: Brush, at: Vec2) -> Rgb {
  luck = noise((at / 4).map(floor))
  to_star = ((at / 4).map(fract) - vec2(fract(luck * 91), fract(luck * 57)) * 0.7 - 0.15).length()
  star = smoothstep(0.08, 0.01, to_star) * smoothstep(0.7, 1, luck)
    * (0.8 + sin(brush.time + luck * 400) * 0.3)
  to_moon = (at - @moon).length()
  disc = brush.coverage(to_moon - 4.2) * (0.95 - noise((at - @moon) * 0.5) * 0.3)
  white * star + rgb(1, 0.94, 0.74) * (disc + exp(-to_moon / 7) * 0.14)
}
