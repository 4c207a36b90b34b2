// All that changes as time passes: the garden's water, and what follows from it.
import shading { Vec2 }
import ./rules/fitting { Fitting }
import ./rules/garden { Event, Garden }
import ./rules/moss { Cover, Wall }

pub const steps_a_second = 60
const steps_between_drying = 10
const steps_between_growth = 60

pub data World { garden: Garden, wall: Wall }

pub fn World.new(fittings: [Fitting], take cover: Cover) -> World {
  World { garden: Garden(fittings), wall: Wall(cover) }
}

pub fn World.seconds(self) -> F32 { F32(@garden.steps) / steps_a_second }

pub fn World.step(edit self) -> ignorable List<Event> {
  events = @garden.step()
  for event in events {
    if event is :splash(at, force) { @splash(at, force) }
  }

  @weather_wall()
  events
}

fn World.splash(edit self, at: Vec2, force: F32) {
  @wall.wet(at, u16((force * 170).to_int_clamped(0, 1000)), reach: 4)
}

fn World.weather_wall(edit self) {
  // Falling water leaves a little mist on the stones behind it.
  for falling in @garden.air { @wall.wet(falling.at, 55) }
  if @garden.steps % steps_between_drying == 0 { @wall.dry() }
  if @garden.steps % steps_between_growth == 0 { @wall.grow(@garden.steps) }
}
