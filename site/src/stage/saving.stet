// Reading the shelf as the page opens, and saving it.
part of stage

fn stored_texts() -> Map<Text, Text> {
  keys = Storage.keys(:local).filter(key => key.starts_with(save_keys.prefix))
  Map.of_pairs(keys.filter_map(key => (copy key, try Storage.get(:local, key))))
}

fn new_id(after: Archive) -> GardenId { after.new_id(Clock.now(), Random.bytes(16)) }

fn first_reading() -> Archive {
  var found = Archive()
  found.read(stored_texts(), new_id(found), false)
  found.last_opened = found.starting_id()
  found
}

// This is only for opening the page. Later, it would lose the moss that's grown since a save.
fn last_visit() -> World { @archive.shelf.world_of(@archive.last_opened) }

pub fn save() {
  // A tab that was frozen hasn't heard what the others saved meanwhile.
  catch_up()
  @archive.shelf.keep(@scene)
  note_save(@archive.write((key, text) => Storage.set(:local, key, text)))
  @visitor.note_saved(@archive)
}

// This catches up first, or the save would find what the tab hadn't heard of, and undo the change.
fn change_and_save<E>(change: fn() fails E) {
  catch_up()
  change()
  save()
}

// A tab saves as it opens, so that the next one finds its Cascade, and as it's hidden, since a
// phone may then end it without warning. It saves as it's shown too, and so catches up with the
// other tabs before a person can change an old garden.
task save_on_coming_and_going {
  loop {
    save()
    @may_have_slept = not Window.is_visible()
    await Window.wait_for(["visibilitychange", "pagehide"])
  }
}
