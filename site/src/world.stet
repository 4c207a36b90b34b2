// All that changes as time passes: the garden's water, and what follows from it.
import shading { Vec2, vec2 }
import ./pond { Pond, landing }
import ./rules/body { Body }
import ./rules/event { Event }
import ./rules/fitting { Fitting }
import ./rules/garden { Garden, all_swung_fairly, crushed_nothing }
import ./rules/moss { Cover, Wall, grew_only_where_damp, is_merged, keeps_moss }

pub const steps_a_second = 60
const steps_between_drying = 10
const steps_between_growth = 60

// The picture's clock goes round in twelve hours, which is a whole number of the garden's days.
const steps_on_the_clock = 12 * 3600 * steps_a_second

// Which of the shelf's gardens a world is. It's also the key that the garden is saved under.
pub type GardenId = Text

// `leaf` is one that a person is holding up to the water.
pub type World {
  pub readonly id: GardenId,
  pub garden: Garden,
  pub readonly wall: Wall,
  pub pond: Pond = Pond {},
  pub leaf: Body? = none,
}
  // It stays the same garden. Its moss never dies back, and never grows on a dry patch.
  claim every method { @id == old @id and keeps_moss(old @wall.moss, @wall.moss) }
  claim every method except [take_moss] { grew_only_where_damp(old @wall.moss, @wall) }

pub fn World.new(fittings: [Fitting], take cover: Cover, id: GardenId = "") -> World {
  World { id, garden: Garden(fittings), wall: Wall(cover) }
}

// Takes in the moss that another tab has grown in this garden.
pub fn World.take_moss(edit self, cover: Cover) {
  claim is_merged(old @wall.moss, cover, @wall.moss) and @wall.damp == old @wall.damp

  @wall.merge(cover)
}

pub fn World.seconds(self) -> F32 {
  // However long the page has been open, the clock is fine enough to show a quarter of a step.
  claim result + 0.004 > result

  F32(@garden.steps % steps_on_the_clock) / steps_a_second
}

// The y at which the pool meets the wall.
pub fn World.shore(self) -> F32 { @garden.waterline() - landing }

pub fn World.step(edit self) -> ignorable List<Event> {
  claim all_swung_fairly(old @garden.pieces, @garden.pieces)
  claim crushed_nothing(old @garden, @garden, old @leaf)

  // Only water dampens a dry wall.
  claim if old @wall.is_dry() and result.is_empty() and @garden.air.is_empty() { @wall.is_dry() }
  claim if old @wall.is_dry() and @garden.nothing_fell() { @wall.is_dry() }

  events = @garden.step(leaf: @leaf)
  for event in events {
    match event {
      :splash(at, force) => @splash(at, force)
      :plop(x) => @plop(x)
      :knock(_) | :chime(_) => {}
    }
  }

  @weather_wall()
  @pond.step()
  events
}

fn World.splash(edit self, at: Vec2, force: F32) {
  @wall.wet(at, u16((force * 170).to_int_clamped(0, 1000)), reach: 4)
}

fn World.plop(edit self, x: F32) {
  @pond.disturb(vec2(x, landing), 12)
  @splash(vec2(x, @shore()), 0.6)
}

fn World.weather_wall(edit self) {
  // Falling water leaves a little mist on the stones behind it.
  for falling in @garden.air { @wall.wet(falling.at, 55) }
  if @garden.steps % steps_between_drying == 0 { @wall.dry() }
  if @garden.steps % steps_between_growth == 0 { @wall.grow(@garden.steps) }
}
