// All that changes as time passes: the garden's water, and what follows from it.
import shading { Vec2, vec2 }
import ./pond { Pond, landing }
import ./rules/body { Body }
import ./rules/event { Event }
import ./rules/fitting { Fitting }
import ./rules/garden { Garden, all_swung_fairly, crushed_nothing }
import ./rules/moss { Cover, Wall, grew_only_where_damp, is_merged, keeps_moss }

pub const steps_a_second = 60
const steps_between_drying = 10
const steps_between_growth = 60

// The picture's clock goes round in twelve hours, which is a whole number of the garden's days.
const steps_on_the_clock = 12 * 3600 * steps_a_second

// Which of the shelf's gardens a world is. It's also the key that the garden is saved under.
pub type GardenId = Text

// `wall_number` counts the fresh starts, and `leaf` is one that a person is holding up to the
// water.
pub type World {
  pub readonly id: GardenId,
  pub garden: Garden,
  pub readonly wall: Wall,
  pub readonly wall_number: Size,
  pub pond: Pond = Pond {},
  pub leaf: Body? = none,
}
  // For as long as it's the same wall, moss never dies back, and never grows on a dry patch.
  claim every method except [start_afresh, take_moss] {
    @wall_number == old @wall_number
      and keeps_moss(old @wall.moss, @wall.moss)
      and grew_only_where_damp(old @wall.moss, @wall)
  }

pub fn World.new(fittings: [Fitting], take cover: Cover, wall_number: Size = 0, id: GardenId = "") -> World {
  World { id, garden: Garden(fittings), wall: Wall(cover), wall_number }
}

pub fn World.start_afresh(edit self, fittings: [Fitting]) {
  claim @wall_number > old @wall_number
  claim @wall.is_dry() and every thickness in @wall.moss { thickness == 0 }

  self = World(fittings, moss.bare(), wall_number: @wall_number + 1)
}

// Takes in the moss that another tab has grown on the wall with this number.
pub fn World.take_moss(edit self, cover: Cover, wall_number: Size) {
  claim @wall_number == max(wall_number, old @wall_number)
  claim if wall_number > old @wall_number { @wall.moss == cover }
  claim if wall_number == old @wall_number { is_merged(old @wall.moss, cover, @wall.moss) }
  claim if wall_number < old @wall_number { @wall.moss == old @wall.moss }

  // No patch loses moss or damp, unless that tab has started afresh.
  claim if wall_number <= old @wall_number {
    keeps_moss(old @wall.moss, @wall.moss) and @wall.damp == old @wall.damp
  }

  if wall_number == @wall_number {
    @wall.merge(cover)
  } else if wall_number > @wall_number {
    (@wall, @wall_number) = (Wall(cover), wall_number)
  }
}

pub fn World.seconds(self) -> F32 {
  // However long the page has been open, the clock is fine enough to show a quarter of a step.
  claim result + 0.004 > result

  F32(@garden.steps % steps_on_the_clock) / steps_a_second
}

// The y at which the pool meets the wall.
pub fn World.shore(self) -> F32 { @garden.waterline() - landing }

pub fn World.step(edit self) -> ignorable List<Event> {
  claim all_swung_fairly(old @garden.pieces, @garden.pieces)
  claim crushed_nothing(old @garden, @garden, old @leaf)

  // Only water dampens a dry wall.
  claim if old @wall.is_dry() and result.is_empty() and @garden.air.is_empty() { @wall.is_dry() }
  claim if old @wall.is_dry() and @garden.nothing_fell() { @wall.is_dry() }

  events = @garden.step(leaf: @leaf)
  for event in events {
    match event {
      :splash(at, force) => @splash(at, force)
      :plop(x) => @plop(x)
      :knock(_) | :chime(_) => {}
    }
  }

  @weather_wall()
  @pond.step()
  events
}

fn World.splash(edit self, at: Vec2, force: F32) {
  @wall.wet(at, u16((force * 170).to_int_clamped(0, 1000)), reach: 4)
}

fn World.plop(edit self, x: F32) {
  @pond.disturb(vec2(x, landing), 12)
  @splash(vec2(x, @shore()), 0.6)
}

fn World.weather_wall(edit self) {
  // Falling water leaves a little mist on the stones behind it.
  for falling in @garden.air { @wall.wet(falling.at, 55) }
  if @garden.steps % steps_between_drying == 0 { @wall.dry() }
  if @garden.steps % steps_between_growth == 0 { @wall.grow(@garden.steps) }
}
