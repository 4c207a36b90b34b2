// The keys that the browser stores the shelf under. People's saves have them, so none can change. A
// browser has no lock on its storage, so whatever one tab can change by itself has its own key, and
// tabs that act at once don't write over each other.
//
// A garden's pieces and moss are under its id, which has a UUID that sorts by time.
import uuid
import ./world { GardenId }

// Every key starts with this.
pub const prefix = "garden"

const id_start = "{prefix}/"
pub const last_opened = "{prefix}s.last_opened"

// The save from before there was a shelf has no UUID, and so sorts first.
pub const oldest_id = prefix

// What else is stored of a garden, under its id and an ending.
pub table Extra | ending: Str {
  name          | ".name"
  removal       | ".removed"  // This mark outlasts the garden, so no late save can bring it back.
  unread        | ".unread"   // This is the garden's last text that couldn't be read.
}

pub fn key_for(id: Str, extra: Extra) -> Text { "{id}{extra.ending}" }
pub fn id_in(key: Str, extra: Extra) -> Str? { key.strip_suffix(extra.ending) }

fn uuid_in(key: Str) -> uuid.Uuid? { uuid.parse(try key.strip_prefix(id_start)) }
pub fn is_id(key: Str) -> Bool { key == oldest_id or uuid_in(key) is not none }

// It sorts after `latest`, even if the clock has been set back.
pub fn id_after(latest: Str, now: Moment, random: [u8]) -> GardenId {
  "{id_start}{uuid.v7_after(uuid_in(latest), now, random)}"
}
