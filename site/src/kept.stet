// A session as the text that the browser keeps.
import json
import ./session { Session }

pub fn text_of(visit: Session) -> Text { json.encode(visit) }

pub fn session_in(text: Str) -> Session? {
  // What comes back is the very session that was kept, so it goes on just as that would have.
  claim every visit: Session {
    if json.spells(text, visit) { result is some(back) and identical(back, visit) }
  }

  proof maps_go_by_entries()
  json.decode_saved<Session>(text) catch _ { return none }
}
