// What's kept of a garden from one visit to the next: its pieces and its moss. Its water starts
// again from the spring.
import codec
import json { Json }
import ./names { Name }
import ./rules/fitting { Fitting }
import ./rules/garden { most_pieces }
import ./rules/moss { Cover }
import ./shelf { Plot }
import ./world { World }

// `cover` has a byte for each patch of moss, in base64.
pub data Keepsake { fittings: List<Fitting>, cover: Text = "", wall_number: Size = 0 }
pub Keepsake is Json

pub fn Keepsake.of(scene: World) -> Keepsake {
  claim result.moss() == scene.wall.moss and result.wall_number == scene.wall_number
  claim scene.garden.is_hung_with(result.fittings)

  Keepsake {
    fittings: scene.garden.pieces.map(hung => hung.fitting),
    cover: codec.base64(scene.wall.moss),
    wall_number: scene.wall_number,
  }
}

pub fn Keepsake.to_world(self) -> World {
  claim result.wall.moss == @moss() and result.wall_number == @wall_number
  claim if @fittings.size <= most_pieces { result.garden.is_hung_with(@fittings) }

  World(@fittings, @moss(), wall_number: @wall_number)
}

pub fn Keepsake.from_plot(plot: Plot, wall_number: Size) -> Keepsake {
  claim result.to_plot(plot.name) == plot

  Keepsake { fittings: plot.fittings, cover: codec.base64(plot.moss), wall_number }
}

pub fn Keepsake.to_plot(self, name: Name) -> Plot {
  claim result.moss == @moss()
  claim if @fittings.size <= most_pieces { result.fittings == @fittings }

  Plot { name, fittings: @fittings[..min(@fittings.size, most_pieces)], moss: @moss() }
}

// What a person has to be told that they've lost, as a save is opened.
pub table Loss    | notice: Str {
  garden          | "Your saved garden couldn't be read, so a new one was started."
  moss            | "Part of your save couldn't be read, so the moss was lost."
  pieces          | "Some of your saved pieces didn't fit on the wall."
  pieces_and_moss | "Some of your saved pieces didn't fit, and the moss was lost."
  latest_changes  | "Your saved garden couldn't be read, so it's as this tab last saw it."
}

pub fn Keepsake.loss(self) -> Loss? {
  lost_moss = not @cover.is_empty() and @read_cover() is none
  if @fittings.size > most_pieces {
    return if lost_moss { :pieces_and_moss } else { :pieces }
  }

  if lost_moss { :moss } else { none }
}

// The wall is bare if there's no moss, or none that can be read.
pub fn Keepsake.moss(self) -> Cover { @read_cover() else moss.bare() }

fn Keepsake.read_cover(self) -> Cover? { Cover.of(try codec.from_base64(@cover)) }
