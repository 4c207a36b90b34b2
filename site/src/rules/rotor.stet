// How wheels turn and bells sway. Water moves them as it passes, and they hold none of it.
import math
import shading
import ./body { Body }
import ./drop { Drop }

// `angle` is in radians, clockwise, and `spin` is what's added to it at each step.
pub data Rotor { angle: F32 = 0, spin: F32 = 0 }

pub fn Rotor.coast(edit self) {
  @spin *= 0.992
  @angle = shading.modulo(@angle + @spin, math.tau)
}

pub fn Rotor.sway(edit self) {
  @spin = (@spin - @angle * 0.02) * 0.97
  @angle += @spin
}

// A drop among a wheel's paddles is slowed to their speed, and gives them what it loses.
pub fn Rotor.carry(edit self, edit moving: Drop, wheel: Body) {
  spoke = wheel.offset_to(moving.at)
  if spoke.length() > wheel.radius { return }
  lost = (moving.velocity - spoke.perpendicular() * @spin) * 0.14
  moving.velocity -= lost
  @spin += spoke.cross(lost) / (wheel.radius.powi(2) * 70)
}

// A drop that strikes a bell on one side swings its rim toward the other.
pub fn Rotor.jolt(edit self, moving: Drop, bell: Body, force: F32) {
  @spin = (@spin + shading.sign(bell.offset_to(moving.at).x) * force * 0.012).clamp(-0.04, 0.04)
}
