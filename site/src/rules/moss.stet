// What water does to the wall. Splashed stone gets damp and slowly dries. Moss grows while it's
// damp and never dies, so in time it shows where the water has been, and how often.
import shading { Vec2, random }
import ./fitting { wall_height, wall_width }

// The wall is tracked in square patches of this many cells on a side, in rows from the top.
pub const patch_size = 2
pub const columns = wall_width / patch_size
pub const rows = wall_height / patch_size
pub const patch_count = columns * rows

pub const lush = 255
const damp_for_each_growth = 40
pub const soaked = lush * damp_for_each_growth

pub type Damp = Int where 0 <= it <= soaked
pub type Cover = List<u8> where it.size == patch_count

pub type Wall { pub readonly damp: List<Damp>, pub readonly moss: Cover }
  where damp.size == patch_count
  // Moss never dies back.
  claim every method { keeps_moss(old @moss, @moss) }

pub spec fn keeps_moss(before: Cover, after: Cover) -> Bool {
  every k in 0..patch_count { after[k] >= before[k] }
}

pub spec fn grew_only_where_damp(before: Cover, after: Wall) -> Bool {
  every k in 0..patch_count { after.damp[k] > 0 or after.moss[k] == before[k] }
}

pub spec fn is_merged(one: Cover, other: Cover, both: Cover) -> Bool {
  every k in 0..patch_count { both[k] == max(one[k], other[k]) }
}

pub spec fn Wall.is_dry(self) -> Bool {
  every damp in @damp { damp == 0 }
}

pub fn bare() -> Cover { List.filled(patch_count, u8(0)) }

// Each patch keeps the thicker of its own moss and `other`'s.
pub fn thicken(edit cover: Cover, other: Cover) {
  claim is_merged(old cover, other, cover)

  for patch in 0..patch_count {
    if other[patch] > cover[patch] { cover[patch] = other[patch] }
  }
}

pub fn Wall.new(take moss: Cover) -> Wall { Wall { damp: List.filled(patch_count, 0), moss } }

// Wets the patch at this place by `amount`, and those within `reach` patches of it by less.
pub fn Wall.wet(edit self, at: Vec2, amount: u16, reach: u8 = 0) {
  claim @moss == old @moss

  center_x = (at.x / patch_size).floor().to_int_clamped(-1000, 1000)
  center_y = (at.y / patch_size).floor().to_int_clamped(-1000, 1000)
  edge = Int(reach) * reach + 1
  for y in max(center_y - reach, 0)..min(center_y + reach + 1, rows) {
    for x in max(center_x - reach, 0)..min(center_x + reach + 1, columns) {
      nearness = max(edge - (x - center_x) * (x - center_x) - (y - center_y) * (y - center_y), 0)
      @damp[y * columns + x] = min(@damp[y * columns + x] + nearness * amount / edge, soaked)
    }
  }
}

// Damp creeps through the stone, more downward than up, and a little of it dries.
pub fn Wall.dry(edit self) {
  claim @moss == old @moss
  claim if old @is_dry() { @is_dry() }

  for y in 0..rows {
    for x in 0..columns {
      above = @damp[max(y - 1, 0) * columns + x]
      below = @damp[min(y + 1, rows - 1) * columns + x]
      beside = @damp[y * columns + max(x - 1, 0)] + @damp[y * columns + min(x + 1, columns - 1)]
      @damp[y * columns + x] =
        (@damp[y * columns + x] * 860 + above * 55 + beside * 28 + below * 15) / 1000
    }
  }
}

// The damper a patch is, the likelier its moss is to grow, and the thicker it can get.
pub fn Wall.grow(edit self, seed: Int) {
  // Moss never grows on dry stone.
  claim every k in 0..patch_count {
    if (old @damp)[k] == 0 { @moss[k] == (old @moss)[k] }
  }

  thirst = (random(seed) * (soaked / 2)).to_int_clamped(0, soaked)
  for patch in 0..patch_count {
    if @damp[patch] > max(thirst, Int(@moss[patch]) * damp_for_each_growth) { @moss[patch] += 1 }
  }
}

pub fn Wall.merge(edit self, other: Cover) {
  claim is_merged(old @moss, other, @moss) and @damp == old @damp

  thicken(edit @moss, other)
}
