// What a damaged save costs a person, and the notice that tells them.
import ./keepsake { Keepsake }
import ./names { Name }
import ./rules/garden { most_pieces }

pub type Loss = garden | moss | pieces | pieces_and_moss | latest_changes

// `saved` is none if it couldn't be read at all. `has_copy` is true if this tab already has that
// garden on its shelf.
pub fn in_save(saved: Keepsake?, has_copy: Bool, may_have_slept: Bool) -> Loss? {
  loss = try missing_from(saved)
  if not has_copy { return loss }

  // A tab that has heard every save has a copy with all that the damaged one had.
  if may_have_slept { :latest_changes } else { none }
}

fn missing_from(saved: Keepsake?) -> Loss? {
  readable = saved else return :garden
  if readable.fittings.size > most_pieces {
    return if readable.has_damaged_moss() { :pieces_and_moss } else { :pieces }
  }

  if readable.has_damaged_moss() { :moss } else { none }
}

pub fn Loss.notice(self, name: Name?, is_shelf_empty: Bool) -> Text {
  wording(self, if name is some(known) { "“{known}”" } else { "A saved garden" }, is_shelf_empty)
}

table wording(loss: Loss, garden: Str, is_shelf_empty: Bool) -> Text {
  :garden          | _ | true  => "{garden} couldn't be read, so a new one was started."
  :garden          | _ | false => "{garden} couldn't be read, so it was left off the shelf."
  :moss            | _ | _     => "Part of {garden} couldn't be read, so the moss was lost."
  :pieces          | _ | _     => "Some pieces of {garden} didn't fit on the wall."
  :pieces_and_moss | _ | _     => "Some pieces of {garden} didn't fit, and the moss was lost."
  :latest_changes  | _ | _     => "{garden} couldn't be read, so it's as this tab last saw it."
}
