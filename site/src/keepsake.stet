// What's kept of a garden from one visit to the next: its pieces and its moss. Its water starts
// again from the spring.
import codec
import json { Json }
import ./names { Name }
import ./rules/fitting { Fitting }
import ./rules/garden { most_pieces }
import ./rules/moss { Cover }
import ./shelf { Plot }

// `cover` has a byte for each patch of moss, in base64. `wall_number` is only handed on: a page
// from before the shelf counts its fresh starts there, and would undo a save that had a lower
// number.
pub data Keepsake { fittings: List<Fitting>, cover: Text = "", wall_number: Size = 0 }
pub Keepsake is Json { is_saved = true }

pub fn Keepsake.from_plot(plot: Plot, wall_number: Size) -> Keepsake {
  claim result.to_plot(plot.name) == plot

  Keepsake { fittings: plot.fittings, cover: codec.base64(plot.moss), wall_number }
}

pub fn Keepsake.to_plot(self, name: Name) -> Plot {
  claim result.moss == @moss()
  claim if @fittings.size <= most_pieces { result.fittings == @fittings }

  Plot { name, fittings: @fittings[..min(@fittings.size, most_pieces)], moss: @moss() }
}

// The wall is bare if there's no moss, or none that can be read.
pub fn Keepsake.moss(self) -> Cover { @read_cover() else moss.bare() }

pub fn Keepsake.has_damaged_moss(self) -> Bool { not @cover.is_empty() and @read_cover() is none }

fn Keepsake.read_cover(self) -> Cover? { Cover.of(try codec.from_base64(@cover)) }
