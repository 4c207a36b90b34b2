// What's kept of a garden from one visit to the next: its pieces and its moss. Its water starts
// again from the spring.
import codec
import json { Json }
import ./names { Name }
import ./rules/fitting { Fitting }
import ./rules/garden { most_pieces }
import ./rules/moss { Cover }
import ./shelf { Plot }

// `cover` has a byte for each patch of moss, in base64. `wall_number` is only handed on: a page
// from before the shelf counts its fresh starts there, and would undo a save that had a lower
// number.
pub data Keepsake { fittings: List<Fitting>, cover: Text = "", wall_number: Size = 0 }
pub Keepsake is Json { is_saved = true }

pub fn Keepsake.from_plot(plot: Plot, wall_number: Size) -> Keepsake {
  claim result.to_plot(plot.name) == plot

  Keepsake { fittings: plot.fittings, cover: codec.base64(plot.moss), wall_number }
}

pub fn Keepsake.to_plot(self, name: Name) -> Plot {
  claim result.moss == @moss()
  claim if @fittings.size <= most_pieces { result.fittings == @fittings }

  Plot { name, fittings: @fittings[..min(@fittings.size, most_pieces)], moss: @moss() }
}

// What a person has to be told that they've lost, as a save is opened.
pub type Loss = garden | moss | pieces | pieces_and_moss | latest_changes

pub fn Keepsake.loss(self) -> Loss? {
  lost_moss = not @cover.is_empty() and @read_cover() is none
  if @fittings.size > most_pieces {
    return if lost_moss { :pieces_and_moss } else { :pieces }
  }

  if lost_moss { :moss } else { none }
}

// The wall is bare if there's no moss, or none that can be read.
pub fn Keepsake.moss(self) -> Cover { @read_cover() else moss.bare() }

fn Keepsake.read_cover(self) -> Cover? { Cover.of(try codec.from_base64(@cover)) }
