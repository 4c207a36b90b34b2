// Opening, adding, renaming and removing gardens.
part of stage

pub fn open(id: GardenId) {
  claim if old @has_gpu != true or id == old @scene.id {
    identical(@scene, old @scene) and identical(@visitor, old @visitor)
  }

  if id == @scene.id { return }
  change_shelf(() => if @archive.shelf.plots.has(id) { show(id) })
}

// Returns false if the shelf refuses, as it does once it's full.
pub fn add(source: Name, fittings: Arrangement) -> Bool {
  claim if old @has_gpu != true {
    identical(@scene, old @scene) and identical(@archive, old @archive)
  }

  var is_added = false
  change_shelf(() => {
    id = new_id(@archive)
    is_added = @archive.shelf.add(id, source, fittings)
    if is_added { show(id) }
  })

  is_added
}

pub fn rename(id: GardenId, typed: Str) {
  claim if old @has_gpu != true {
    identical(@scene, old @scene) and identical(@archive, old @archive)
  }

  change_shelf(() => @archive.shelf.rename(id, typed))
}

pub fn remove(id: GardenId) {
  claim if old @has_gpu != true {
    identical(@scene, old @scene) and identical(@archive, old @archive)
  }

  change_shelf(() => {
    @archive.shelf.remove(id)
    if not @archive.shelf.plots.has(@scene.id) { show(@archive.first_id()) }
  })
}

// Nothing is done to a shelf that can't be seen.
fn change_shelf<E>(change: fn() fails E) {
  if @has_gpu == true { change_and_save(change) }
}

// Once the page is open, this is the only way from one garden to another.
fn show(id: GardenId) {
  spec left = old @scene

  // The garden that's left goes back on the shelf with its pieces and all of its moss.
  claim if (old @archive).shelf.plots.has(left.id) {
    @archive.shelf.plots.get(left.id) is some(plot)
      and left.garden.is_hung_with(plot.fittings)
      and keeps_moss(left.wall.moss, plot.moss)
  }

  // The other opens as it was left, on a dry wall, with nothing selected or held.
  claim if id != left.id and (old @archive).shelf.plots.get(id) is some(plot) {
    @scene.garden.is_hung_with(plot.fittings) and @scene.wall.moss == plot.moss
  }

  claim @scene.id == id
    and @scene.wall.is_dry()
    and @scene.leaf is none
    and @visitor.hand.is_empty()

  // A piece that was taken down can still be put back, whenever its garden is open.
  claim @visitor.gap == old @visitor.gap

  @archive.shelf.keep(@scene)
  @scene = @archive.shelf.world_of(id)
  @visitor.deselect(edit @scene)
  @archive.last_opened = id
}
