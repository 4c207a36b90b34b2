// The solid shapes that falling water meets.
import shading { Vec2, direction, vec2 }
import ./fitting { Facing }

// A piece's own axes. Its x runs from its peg toward the end that pours, and its y toward its
// floor.
pub data Pose { origin: Vec2, along: Vec2, down: Vec2 }

// A positive tilt lowers the end that the piece faces.
pub fn Pose.new(origin: Vec2, facing: Facing = :right, tilt: F32 = 0) -> Pose {
  side: F32 = if facing == :right { 1 } else { -1 }
  turn = direction(tilt)
  Pose { origin, along: vec2(turn.x * side, turn.y), down: vec2(-turn.y * side, turn.x) }
}

pub fn Pose.to_garden(self, local: Vec2) -> Vec2 { @origin + @along * local.x + @down * local.y }

pub fn Pose.to_local(self, at: Vec2) -> Vec2 {
  vec2((at - @origin).dot(@along), (at - @origin).dot(@down))
}

// A rod with round ends, whose core runs along its pose from `back` to `front`. `splashiness` is
// the share of a drop's speed that turns to spray.
pub data Body { pose: Pose, back: F32 = 0, front: F32 = 0, radius: F32, splashiness: F32 = 0 }

// The way to a place from the nearest point of the core.
pub fn Body.offset_to(self, at: Vec2) -> Vec2 {
  nearest = (at - @pose.origin).dot(@pose.along).clamp(@back, @front)
  at - @pose.origin - @pose.along * nearest
}

// This is negative inside the body.
pub fn Body.distance_to(self, at: Vec2) -> F32 { @offset_to(at).length() - @radius }

// A quick test that rules out most drops. It leaves room for a tube's lip.
pub fn Body.is_near(self, at: Vec2) -> Bool {
  reach = max(@front, -@back) + @radius + 3
  (at.x - @pose.origin.x).abs() < reach and (at.y - @pose.origin.y).abs() < reach
}
