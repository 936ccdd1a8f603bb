// Where an address names no crumb, its step in the browser's history has the link of the one that
// was on show, for Back and Forward to return to.
import browser
import json { RawJson }

const note_name = "crumb"

// The router keeps notes of its own there, which have to stay.
fn notes() -> Map<Text, RawJson> {
  json.try_decode<Map<Text, RawJson>>(window.history.state?.as_json() else "") else Map()
}

pub fn noted_link() -> Text? {
  json.try_decode<Text>(json.encode(try notes().get(note_name)))
}

pub fn note(link: Str?) {
  var all = notes()
  all[note_name] = json.try_decode<RawJson>(json.encode(link)) else panic("it isn't JSON")
  window.history.replace_state(JsValue.of_json(json.encode(all)), "")
}

// This is for a page that has just loaded. A reload keeps the note, but opens the address anew.
pub fn forget_unless_returning() {
  if noted_link() is none { return }
  is_return = window.performance.get_entries_by_type("navigation")
    .any(entry => entry.as<PerformanceNavigationTiming>()?.type == :back_forward)
  if not is_return { note(none) }
}
