// Taking in what other tabs have saved.
part of stage

live other_tabs = storage.watch(save_keys.prefix, on.outside_change: follow_other_tab())

// This is true while the tab is hidden, and until it has caught up afterward.
var may_have_slept = false

fn follow_other_tab() {
  shown = copy @scene.id
  catch_up()

  // The garden that has opened in its place may be a new Cascade, which no other tab knows of.
  if @scene.id != shown { save() }
}

// Without this, a tab that was left open would save its old garden over a newer one.
fn catch_up() {
  before = copy @archive.shelf
  mine = before.plots[@scene.id]
  @archive.read(stored_texts(), new_id(@archive), @may_have_slept)
  @visitor.follow(before, @archive.shelf)
  theirs = @archive.shelf.plots.get(@scene.id) else {
    show(@archive.first_id())
    @archive.notices.push(
      "“{mine.name}” was removed in another tab, so the first garden was opened."
    )
    return
  }

  if theirs.fittings != mine.fittings {
    deselect()
    @scene.garden = Garden(theirs.fittings)
  }

  @scene.take_moss(theirs.moss)
}
