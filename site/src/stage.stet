// The world that the page shows, and the shelf that it came from. No other module can write these
// vars, so whatever a person does goes through `tinker`, or the functions in stage/shelving.stet.
// app.stet limits what each of them may call.
import storage
import widgets/toasts
import ./archive { Archive }
import ./names { Name }
import ./rules/garden { Garden }
import ./rules/moss { keeps_moss }
import ./save_keys
import ./shelf { Arrangement }
import ./sound
import ./visitor { Visitor }
import ./world { GardenId, World, steps_a_second }

part stage/shelving, stage/saving, stage/following, stage/notices

const steps_between_saves = 10 * steps_a_second

var archive = first_reading()
pub live shelf = @archive.shelf

pub var scene = last_visit()
pub live open_id = @scene.id
pub var visitor = Visitor()
pub live selected = @visitor.hand.selected.map(index => @scene.garden.pieces[index])

// The garden can be seen only while this is true. It's none while the page is looking for a GPU.
pub var has_gpu: Bool? = none

pub fn set_has_gpu(has_gpu: Bool?) {
  // Whatever is held is let go as the GPU goes, since it can't be afterward.
  claim if old @has_gpu == true and has_gpu != true {
    @visitor.hand.is_empty() and @scene.leaf is none
  }

  if has_gpu != true { deselect() }
  @has_gpu = has_gpu
}

pub fn step() {
  sound.play(@scene.step())
  if @scene.garden.steps % steps_between_saves == 0 { save() }
}

pub fn tinker(change: pure fn(edit Visitor, edit World)) {
  // This is proved of each change that's passed in, so none can put back an earlier world.
  claim @scene.wall == old @scene.wall and @scene.id == old @scene.id

  // Nothing is selected, held or changed in a garden that can't be seen.
  claim if old @has_gpu != true {
    identical(@scene, old @scene) and identical(@visitor, old @visitor)
  }

  if @has_gpu == true { change(edit @visitor, edit @scene) }
}

// This is for adding a piece to the wall or taking one off. With `tinker` alone, a save that this
// tab hadn't heard of would lose a new piece, or leave one both hanging and remembered, or neither.
pub fn rearrange(change: pure fn(edit Visitor, edit World)) {
  change_and_save(() => tinker(change))
}

pub fn deselect() {
  tinker((edit visitor, edit scene) => visitor.deselect(edit scene))
}

// A browser may keep a page that's been left, and show it again as it was.
task forget_on_leaving {
  loop {
    await Window.wait_for(["pagehide"])
    @visitor.forget()
  }
}
