// All that changes as time passes: the garden's water, and what follows from it.
import shading { Vec2, vec2 }
import ./pond { Pond, landing }
import ./rules/body { Body }
import ./rules/event { Event }
import ./rules/fitting { Fitting }
import ./rules/garden { Garden, all_swung_fairly, crushed_nothing }
import ./rules/moss { Cover, Wall, grew_only_where_damp, keeps_moss }

pub const steps_a_second = 60
const steps_between_drying = 10
const steps_between_growth = 60

// `leaf` is one that a person is holding up to the water.
pub data World { garden: Garden, wall: Wall, pond: Pond = Pond {}, leaf: Body? = none }

pub fn World.new(fittings: [Fitting], take cover: Cover) -> World {
  World { garden: Garden(fittings), wall: Wall(cover) }
}

pub fn World.seconds(self) -> F32 { F32(@garden.steps) / steps_a_second }

// The y at which the pool meets the wall.
pub fn World.shore(self) -> F32 { @garden.waterline() - landing }

pub fn World.step(edit self) -> ignorable List<Event> {
  claim all_swung_fairly(old @garden.pieces, @garden.pieces)
  claim crushed_nothing(old @garden, @garden, old @leaf)

  // Moss never dies back, and never grows on a dry patch. Only water dampens a dry wall.
  claim keeps_moss(old @wall.moss, @wall.moss) and grew_only_where_damp(old @wall.moss, @wall)
  claim if old @wall.is_dry() and result.is_empty() and @garden.air.is_empty() { @wall.is_dry() }

  events = @garden.step(leaf: @leaf)
  for event in events {
    match event {
      :splash(at, force) => @splash(at, force)
      :plop(x) => @plop(x)
      :knock(_) | :chime(_) => {}
    }
  }

  @weather_wall()
  @pond.step()
  events
}

fn World.splash(edit self, at: Vec2, force: F32) {
  @wall.wet(at, u16((force * 170).to_int_clamped(0, 1000)), reach: 4)
}

fn World.plop(edit self, x: F32) {
  @pond.disturb(vec2(x, landing), 12)
  @splash(vec2(x, @shore()), 0.6)
}

fn World.weather_wall(edit self) {
  // Falling water leaves a little mist on the stones behind it.
  for falling in @garden.air { @wall.wet(falling.at, 55) }
  if @garden.steps % steps_between_drying == 0 { @wall.dry() }
  if @garden.steps % steps_between_growth == 0 { @wall.grow(@garden.steps) }
}
