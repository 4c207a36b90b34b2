// A bamboo tube on a pivot, in whole numbers. Its hollow is a small grid of cells that turns with
// it, so a swing carries the water along. Columns count from the closed end to the lip.
import ./fitting { Notch, Scale }

// Tilts are in ten-thousandths of a radian, and grow as the mouth goes down.
pub const radian = 10_000
pub const at_rest = -4200
pub const fully_tipped = 5200
const top_speed = 500
const knocking_speed = 100

// Water clings to the lip until this tilt. Otherwise a heavy tube would dribble, and never go over.
const pouring_tilt = 1800

pub type Tilt = Int where at_rest <= it <= fully_tipped
pub type Spin = Int where -top_speed <= it <= top_speed
pub type Depth = Int where 0 <= it <= 5

// How many columns away a cell of water can find a lower place.
const flow_reach = 6

// The hollow is `bore` cells deep. It has one column over the pivot, `behind` more toward the
// closed end and `ahead` more toward the lip. Each notch of counterweight adds `ring_weight`.
pub data Build { bore: Depth, behind: u8, ahead: u8, ring_weight: u8 }

pub table build_of(scale: Scale) -> Build {
  :small  => Build { bore: 3, behind: 2, ahead: 12, ring_weight: 17 }
  :medium => Build { bore: 4, behind: 3, ahead: 15, ring_weight: 35 }
  :large  => Build { bore: 5, behind: 4, ahead: 19, ring_weight: 68 }
}

pub fn Build.columns(self) -> Size { Int(@behind) + 1 + Int(@ahead) }

// `depths` has the number of water cells in each column, and `spin` is how fast the tilt is
// changing.
pub type Tube {
  pub readonly scale: Scale,
  pub readonly rings: Notch,
  pub readonly depths: List<Depth>,
  pub readonly tilt: Tilt = at_rest,
  pub readonly spin: Spin = 0,
}
  // All of a tube's water fits inside it, so no two drops are ever squeezed into one cell.
  claim @depths.size == build_of(@scale).columns()
  claim every depth in @depths { depth <= build_of(@scale).bore }

  claim every method { @scale == old @scale }

  // Only the balance turns a tube.
  claim every method except [swing] { @tilt == old @tilt and @spin == old @spin }

pub fn Tube.new(scale: Scale, rings: Notch) -> Tube {
  claim result.water() == 0 and result.tilt == at_rest

  Tube { scale, rings, depths: List.filled(build_of(scale).columns(), 0) }
}

pub fn Tube.build(self) -> Build { build_of(@scale) }

pub fn Tube.water(self) -> Int { @depths.sum() }

// ## The balance

// Each cell of water weighs by its distance from the pivot, and one behind it holds the tube back.
spec fn leverage_of(depths: [Depth], pivot: Int) -> Int {
  range_list(0, depths.size).sum(column => depths[column] * (column - pivot))
}

// Water of one depth throughout weighs as if it were all at the middle column.
proof fn level_water(depths: [Depth], pivot: Int, level: Int) {
  claim if (every depth in depths { depth == level }) {
    2 * leverage_of(depths, pivot) == level * depths.size * (depths.size - 1 - 2 * pivot)
  }

  if depths.size > 0 { level_water(depths[..depths.size - 1], pivot, level) }
}

// A tube tips when its water beats its counterweight, and at no other time. Otherwise it rights
// itself. Either way, it stops at the end of its swing.
pub spec fn obeys_balance(before: Tube, tilt_after: Int) -> Bool {
  build = build_of(before.scale)
  water_wins = leverage_of(before.depths, build.behind) > (before.rings + 1) * build.ring_weight
  (tilt_after > before.tilt) == (water_wins and before.tilt < fully_tipped)
    and (tilt_after < before.tilt) == (not water_wins and before.tilt > at_rest)
}

pub fn Tube.leverage(self) -> Int {
  claim result == leverage_of(@depths, @build().behind)

  pivot = Int(@build().behind)
  var total = 0
  for column in 0..@depths.size { total += @depths[column] * (column - pivot) }
  total
}

pub fn Tube.counterweight(self) -> Int {
  claim result > 0

  // The bare tail weighs as much as one ring.
  (@rings + 1) * Int(@build().ring_weight)
}

pub fn Tube.set_rings(edit self, rings: Notch) {
  claim @rings == rings and @depths == old @depths

  @rings = rings
}

// Turns the tube for one step, toward whichever end is heavier. Returns true if it fell back on
// its rest hard enough to knock.
pub fn Tube.swing(edit self) -> ignorable Bool {
  claim obeys_balance(old self, @tilt)

  // An empty tube never tips, and no counterweight can hold back a full one.
  claim if (every depth in old @depths { depth == 0 }) { @tilt <= old @tilt }
  claim if (every depth in old @depths { depth == @build().bore }) {
    @tilt > old @tilt or @tilt == fully_tipped
  }

  // A swing crushes nothing: each cell of water is where it was in the tube.
  claim @depths == old @depths

  proof level_water(@depths, @build().behind, @build().bore)
  surplus = @leverage() - @counterweight()
  push = min(surplus.abs() * 7 / @counterweight(), 20)
  @spin = if surplus > 0 {
    min(max(@spin, 0) + 6 + push, top_speed)
  } else {
    max(min(@spin, 0) - 1 - push, -top_speed)
  }

  @tilt = (@tilt + @spin).clamp(at_rest, fully_tipped)
  has_knocked = @tilt == at_rest and @spin < -knocking_speed
  if @tilt == at_rest or @tilt == fully_tipped { @spin = 0 }
  has_knocked
}

// ## The water

// Takes in a drop at this column, or at the next one toward the lip that has room.
pub fn Tube.admit(edit self, column: Size) -> Bool {
  claim result == any k in column..@depths.size { (old @depths)[k] < @build().bore }
  claim @water() == old @water() + (if result { 1 } else { 0 })

  for place in column..@depths.size {
    if @depths[place] < @build().bore {
      @depths[place] += 1
      return true
    }
  }

  false
}

// Lets the top cell of each column run to a lower place, and returns how many ran over the lip.
pub fn Tube.flow(edit self) -> Size {
  claim @water() + result == old @water()
  claim if @tilt <= 0 { result == 0 }

  columns = @depths.size
  var poured = 0
  for turn in 0..columns {
    // The low end goes first, which makes room for the water behind it.
    from = if @tilt > 0 { columns - 1 - turn } else { turn }
    to = @lower_place(from) else continue
    @depths[from] -= 1
    if to == columns { poured += 1 } else { @depths[to] += 1 }
  }

  poured
}

// The nearest column in which this one's top cell would lie lower. The one past the last is the
// air.
fn Tube.lower_place(self, from: Size) -> Size? {
  require from < @depths.size

  if @depths[from] == 0 { return none }
  height = @height_of(from, @depths[from] - 1)
  for distance in 1..=flow_reach {
    downhill = if @tilt > 0 { distance } else { -distance }
    if @has_room_below(from + downhill, height) { return from + downhill }
    if @has_room_below(from - downhill, height) { return from - downhill }
  }

  none
}

fn Tube.has_room_below(self, column: Int, height: Int) -> Bool {
  if column == @depths.size { return @is_pouring() }
  depth = @depths.get(column) else return false
  depth < @build().bore and @height_of(column, depth) < height
}

// Once the lip is wet, it goes on pouring until the tube has come back past level.
fn Tube.is_pouring(self) -> Bool { @tilt >= pouring_tilt or (@tilt > 0 and @spin < 0) }

// The tilt stands in for its own tangent, which is near enough to tell which cell is lower.
fn Tube.height_of(self, column: Int, row: Int) -> Int { row * radian - column * @tilt }
