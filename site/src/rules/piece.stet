// A fitting as it hangs on the wall, with whatever water it holds.
import shading { Vec2, random, vec2 }
import ./body { Body, Pose }
import ./drop { Drop, keeps_drops, pushed_out }
import ./event { Event }
import ./fitting { Fitting }
import ./rotor { Rotor }
import ./tube { Build, Tilt, Tube, at_rest, build_of, obeys_balance, radian }

// How thick a tube's bamboo is.
const rind: F32 = 0.85

const steps_between_chimes = 40

// Only a tube holds water. Whatever runs over the other pieces is still in the air.
pub type Piece {
  pub readonly fitting: Fitting,
  pub readonly tube: Tube?,
  pub readonly rotor: Rotor = Rotor {},
  pub readonly steps_silent: Int = 1000,
}
  claim (@tube is not none) == (@fitting.kind == :tube)
  claim if @tube is some(hung) {
    hung.scale == @fitting.scale and hung.rings == @fitting.notch
  }
  claim every method except [refit] { @fitting == old @fitting }

pub fn Piece.new(fitting: Fitting) -> Piece {
  claim result.is_fresh() and result.fitting == fitting

  Piece {
    fitting,
    tube: if fitting.kind == :tube { Tube(fitting.scale, fitting.notch) } else { none },
  }
}

pub spec fn Piece.held(self) -> Int {
  if @tube is some(hung) { hung.depths.sum() } else { 0 }
}

pub fn Piece.water(self) -> Int {
  claim result == @held()

  @tube?.water() else 0
}

pub fn Piece.tilt(self) -> Tilt { @tube?.tilt else 0 }

pub spec fn swung_fairly(before: Piece, tilt_after: Int) -> Bool {
  if before.tube is some(hung) { obeys_balance(hung, tilt_after) } else { true }
}

// A piece that's just been cut is empty, and if it's a tube, it's at rest.
pub spec fn Piece.is_fresh(self) -> Bool {
  @held() == 0 and (if @tube is some(hung) { hung.tilt == at_rest } else { true })
}

// Moving, turning or weighting a tube leaves its tilt and each cell of its water alone. A piece
// that's cut anew starts afresh.
pub spec fn handled_gently(before: Piece, after: Piece) -> Bool {
  if after.fitting.kind == before.fitting.kind and after.fitting.scale == before.fitting.scale {
    after.tube?.tilt == before.tube?.tilt and after.tube?.depths == before.tube?.depths
  } else {
    after.is_fresh()
  }
}

// ## Its shape

pub fn Piece.body(self) -> Body {
  (peg, facing, size) = (@fitting.peg(), @fitting.facing, F32(Int(@fitting.scale)))
  if @tube is some(hung) {
    (build, pose) = (hung.build(), Pose(peg, facing, F32(hung.tilt) / radian))
    radius = tube_radius(build)
    return Body {
      pose,
      back: tail(build) + radius,
      front: lip(build) - radius - 1,
      radius,
      splashiness: 0.3,
    }
  }

  match @fitting.kind {
    :chute => {
      (pose, reach) = (Pose(peg, facing, 0.04 + F32(@fitting.notch) * 0.09), 8 + size * 6)
      Body { pose, back: -reach, front: reach, radius: 1, splashiness: 0.08 }
    }
    :stone => Body { pose: Pose(peg), radius: 3 + size * 1.5, splashiness: 0.4 }
    :wheel => Body { pose: Pose(peg), radius: 7 + size * 2 }
    :bell => Body { pose: Pose(peg), radius: 2.8 + size * 0.8, splashiness: 0.3 }
    else => Body { pose: Pose(peg), radius: 1 }
  }
}

// From a tube's axis to the outside of its bamboo.
pub fn tube_radius(build: Build) -> F32 { F32(build.bore) / 2 + rind }

// These are places along a tube, from its pivot. Its top is cut away from the mouth to the lip.
pub fn tail(build: Build) -> F32 { -F32(build.behind) - 8.5 }
pub fn mouth(build: Build) -> F32 { lip(build) - F32(build.bore) * 2 - 2 }
pub fn lip(build: Build) -> F32 { F32(build.ahead) + 0.5 }

// The center of a cell of a tube's hollow, on the tube's own axes. Rows count up from its floor.
pub fn cell_center(build: Build, column: Int, row: Int) -> Vec2 {
  vec2(F32(column) - F32(build.behind), F32(build.bore) / 2 - F32(row) - 0.5)
}

// Whether a place on a piece's own axes is in a tube's mouth, or within a cell above it.
pub spec fn has_mouth_at(fitting: Fitting, local: Vec2) -> Bool {
  build = build_of(fitting.scale)
  fitting.kind == :tube
    and mouth(build) <= local.x <= lip(build)
    and -(F32(build.bore) / 2) - rind - 1 <= local.y <= F32(build.bore) / 2
}

// ## Its water

// Moves it for one step, and returns true if it knocked.
pub fn Piece.swing(edit self) -> Bool {
  claim @held() == old @held() and swung_fairly(old self, @tilt())
  claim @tube?.depths == old @tube?.depths

  if @fitting.kind == :wheel { @rotor.coast() } else { @rotor.sway() }
  has_knocked = if edit @tube is some(hung) { hung.swing() } else { false }
  @steps_silent = if has_knocked { 0 } else { @steps_silent + 1 }
  has_knocked
}

// Turns aside a drop that's touching `solid`, which is this piece's body.
pub fn Piece.deflect(edit self, edit moving: Drop, solid: Body, edit events: List<Event>) {
  claim identical(@tube, old @tube)
  claim moving.is_stuck() == old moving.is_stuck()
  claim identical(
    moving.at,
    if @fitting.kind == :wheel {
      old moving.at
    } else {
      pushed_out(old moving.at, solid, moving.is_stuck())
    },
  )

  if @fitting.kind == :wheel { return @rotor.carry(edit moving, solid) }
  force = moving.strike(solid) else return
  events.push(:splash(moving.at, force))
  if @fitting.kind != :bell { return }
  @rotor.jolt(moving, solid, force)
  if @steps_silent >= steps_between_chimes {
    @steps_silent = 0
    events.push(:chime(@fitting))
  }
}

// Takes in a drop that's at this place on the piece's own axes, if that's in a mouth with room.
pub fn Piece.take_in(edit self, local: Vec2) -> Bool {
  claim @held() == old @held() + (if result { 1 } else { 0 })
  claim if result { has_mouth_at(@fitting, local) }
  claim @tilt() == old @tilt()

  edit hung = @tube else return false
  build = hung.build()
  floor = F32(build.bore) / 2
  is_in_mouth = mouth(build) <= local.x <= lip(build) and -floor - rind - 1 <= local.y <= floor
  is_in_mouth and hung.admit((local.x + F32(build.behind)).to_int_clamped(0, 255))
}

// Lets a tube's water flow for a step, and adds what runs over the lip to the air.
pub fn Piece.pour(edit self, edit air: List<Drop>, seed: Int) {
  claim @held() + air.size == old @held() + old air.size
  claim @tilt() == old @tilt() and keeps_drops(old air, air)
  claim air.size == old air.size or @tilt() > 0

  edit hung = @tube else return
  (poured, build, spin) = (hung.flow(), hung.build(), hung.spin)
  pose = @body().pose

  // Water leaves a sinking lip with most of the lip's speed, or it would be left hanging above it.
  sinking = vec2(0, F32(max(spin, 0)) / radian * lip(build) * 0.8)
  for _ in 0..poured {
    spread = random(seed +% air.size)
    at = pose.to_garden(cell_center(build, build.columns(), 0) - vec2(0, spread))
    leaving = Drop(at, pose.along * (0.14 + spread * 0.07) + sinking, seed -% air.size)
    air.push(Drop { ..leaving, poured_from: @fitting.y })
  }
}

// A drop for each cell of its water, as if the bamboo had vanished from around it.
pub fn Piece.spilled(self) -> List<Drop> {
  claim result.size == @held()

  hung = @tube else return []
  pose = @body().pose
  var drops = List<Drop>()
  for column, depth in hung.depths {
    for row in 0..depth {
      drops.push(
        Drop(pose.to_garden(cell_center(hung.build(), column, row)), Vec2.zero(), drops.size)
      )
    }
  }

  drops
}

// A tube keeps its water as it's moved, turned or weighted. Cutting it anew spills it into the air.
pub fn Piece.refit(edit self, wanted: Fitting, edit air: List<Drop>) {
  claim @fitting == wanted and handled_gently(old self, self)
  claim if wanted.kind == old @fitting.kind { @tilt() <= old @tilt() }
  claim @held() + air.size == old @held() + old air.size
  claim keeps_drops(old air, air)

  if wanted.kind == @fitting.kind and wanted.scale == @fitting.scale {
    @fitting = wanted
    if edit @tube is some(hung) { hung.set_rings(wanted.notch) }
  } else {
    air.append(@spilled())
    self = Piece(wanted)
  }
}
