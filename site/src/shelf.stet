// The gardens that a person keeps. No other module can write a Shelf's fields.
import unicode
import ./names { Name }
import ./rules/fitting { Fitting }
import ./rules/garden { most_pieces }
import ./rules/moss { Cover, is_merged, keeps_moss }
import ./world { GardenId, World }

pub const most_gardens = 8

pub type Arrangement = List<Fitting> where it.size <= most_pieces

// A garden as it stands on the shelf, without its water.
pub data Plot { name: Name, fittings: Arrangement, moss: Cover }

// `changes` counts those that were made in this tab, to a piece, a name or the list of gardens.
pub type Shelf {
  pub readonly plots: Map<GardenId, Plot> = Map(),
  pub readonly removed: Set<GardenId> = Set(),
  pub readonly changes: Size = 0,
}
  // A removed garden stays removed.
  claim every id, _ in @plots { not @removed.has(id) }
  claim every method {
    every id in old @removed { @removed.has(id) }
  }

  // No garden, and none of its moss, is lost unless it's removed.
  claim every method except [remove, take_removal] {
    every id, was in old @plots {
      @plots.get(id) is some(now) and keeps_moss(was.moss, now.moss)
    }
  }

  // Every change is counted, unless it's another tab's. Moss that grows isn't one.
  claim every method except [take_in, take_removal] {
    @changes == old @changes + (if is_same_but_for_moss(old self, self) { 0 } else { 1 })
  }

spec fn is_same_but_for_moss(before: Shelf, after: Shelf) -> Bool {
  every id: GardenId {
    after.plots.get(id)?.name == before.plots.get(id)?.name
      and after.plots.get(id)?.fittings == before.plots.get(id)?.fittings
  }
}

// Every garden but this one has the name, the pieces and the moss that it had.
spec fn changed_only(before: Shelf, after: Shelf, changed: GardenId) -> Bool {
  every id: GardenId { id == changed or after.plots.get(id) == before.plots.get(id) }
}

pub fn Shelf.new() -> Shelf { Shelf {} }

// Oldest first, since that's how ids sort.
pub fn Shelf.ids(self) -> List<GardenId> { @plots.keys().sorted() }

// Tabs that add at once can leave it with more.
pub fn Shelf.is_full(self) -> Bool { @plots.size >= most_gardens }

pub fn Shelf.names_besides(self, own: GardenId) -> List<Name> {
  @plots.filter_map((id, plot) => if id == own { none } else { copy plot.name })
}

// ## What a person does

// Returns false if the shelf is full, or the id has been used.
pub fn Shelf.add(edit self, id: GardenId, source: Name, fittings: Arrangement) -> Bool {
  claim result == (old @plots.size < 8 and not (old @plots).has(id) and not @removed.has(id))
  claim if result { changed_only(old self, self, id) } else { identical(self, old self) }
  claim if result {
    @plots.get(id) is some(added)
      and not names.is_taken(added.name, old @names_besides(id))
      and added.fittings == fittings
      and every thickness in added.moss { thickness == 0 }
  }

  if @is_full() or @plots.has(id) or @removed.has(id) { return false }
  name = names.for_copy(source, @names_besides(id))
  @plots[id] = Plot { name, fittings, moss: moss.bare() }
  @changes += 1
  true
}

pub fn Shelf.rename(edit self, id: GardenId, typed: Str) {
  claim changed_only(old self, self, id)
  claim if fails { identical(self, old self) }
  claim every other, was in old @plots {
    @plots.get(other) is some(now) and now.fittings == was.fittings and now.moss == was.moss
  }

  claim if succeeds and @plots.get(id) is some(plot) {
    plot.name == unicode.trim(typed) and not names.is_taken(plot.name, old @names_besides(id))
  }

  name = names.from_typed(typed, @names_besides(id))
  edit plot = @plots.get(id) else return
  if plot.name != name { @changes += 1 }
  plot.name = name
}

pub fn Shelf.remove(edit self, id: GardenId) {
  claim changed_only(old self, self, id) and @plots.size >= min(old @plots.size, 1)
  claim if old @plots.size > 1 { @removed.has(id) } else { identical(self, old self) }

  if @plots.size <= 1 { return }
  if @plots.has(id) { @changes += 1 }
  @take_removal(id)
}

// Puts the pieces and the moss of a world back in the garden that it came from.
pub fn Shelf.keep(edit self, scene: World) {
  claim changed_only(old self, self, scene.id)
  claim if (old @plots).get(scene.id) is some(was) {
    @plots.get(scene.id) is some(now)
      and now.name == was.name
      and scene.garden.is_hung_with(now.fittings)
      and is_merged(was.moss, scene.wall.moss, now.moss)
  }

  edit plot = @plots.get(scene.id) else return
  fittings = scene.garden.pieces.map(hung => hung.fitting)
  if plot.fittings != fittings { @changes += 1 }
  plot.fittings = fittings
  moss.thicken(edit plot.moss, scene.wall.moss)
}

// ## What's been saved

// Takes in a garden as it was saved, by another tab or on another visit.
pub fn Shelf.take_in(edit self, id: GardenId, theirs: Plot) {
  claim changed_only(old self, self, id) and @changes == old @changes
  claim if not @removed.has(id) {
    @plots.get(id) is some(now)
      and now.name == theirs.name
      and now.fittings == theirs.fittings
      and if (old @plots).get(id) is some(was) {
        is_merged(was.moss, theirs.moss, now.moss)
      } else {
        now.moss == theirs.moss
      }
  }

  if @removed.has(id) { return }
  var merged = theirs
  if @plots.get(id) is some(mine) { moss.thicken(edit merged.moss, mine.moss) }
  @plots[id] = merged
}

// Another tab may have removed what's now the only garden, so this doesn't refuse.
pub fn Shelf.take_removal(edit self, id: GardenId) {
  claim changed_only(old self, self, id) and @removed.has(id) and @changes == old @changes

  @plots.swap_remove(id)
  @removed.add(id)
}

// ## Opening a garden

pub fn Shelf.world_of(self, id: GardenId) -> World {
  require @plots.has(id)
  claim result.id == id and result.garden.is_hung_with(@plots[id].fittings)
  claim result.wall.moss == @plots[id].moss
  claim result.wall.is_dry() and result.leaf is none

  World(@plots[id].fittings, @plots[id].moss, id: id)
}
