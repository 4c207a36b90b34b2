// Telling a person what couldn't be read or saved.
part of stage

// Whether the browser refused any of the last save.
var was_refused = false

// The shelf's count of changes when a refusal's notice was dismissed, if no save has worked since.
var dismissed_at: Size? = none

fn note_save(has_worked: Bool) {
  @was_refused = not has_worked
  if has_worked { @dismissed_at = none }
}

// A screen reader announces only what's added after the page has been drawn.
fn wait_until_drawn() {
  for _ in 0..2 { _ = await Window.next_frame() }
}

task show_notices {
  run while not @archive.notices.is_empty()

  loop {
    await wait_until_drawn()
    for notice in @archive.take_notices() { toasts.show(notice, duration: 0s) }
    save()
  }
}

// This notice goes by itself once a save has worked. Dismissing it answers only for the
// changes so far.
task tell_of_refusal {
  run while @was_refused and @dismissed_at != @archive.shelf.changes

  notice = "Your gardens couldn't be saved. Keep this page open."
  loop {
    await wait_until_drawn()
    while await toasts.show_with_button(notice, "Try again", duration: 0s) { save() }
    @dismissed_at = @archive.shelf.changes
  }
}
