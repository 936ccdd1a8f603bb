// What the address asks for: the kitchen, or a crumb. opening.stet acts on that.
import browser
import json { RawJson }
import router
import ./levels/catalog { Crumb }
import ./progress

// The address names the crumb, so that it can be shared.
live link = router.query("crumb")
pub live named = catalog.named(@link else "")
pub live is_broken = @link is not none and @named is none

// The kitchen has an address, so that Back leaves it, and comes back to it after baking.
pub live is_kitchen = router.query("kitchen") is not none and @link is none

// If the address names no crumb, it's the one that was left at this step of the history, or else
// play goes on where it stopped.
pub fn wanted() -> Crumb {
  @named else catalog.named(noted_link() else "") else progress.first_unsolved()
}

// A reload keeps the history's note, but has to open the address anew.
pub fn wanted_on_load() -> Crumb {
  if noted_link() is not none and not was_loaded_by_back_or_forward() { write_note(none) }
  wanted()
}

pub fn go_to(crumb_link: Str) {
  if @named?.link() != crumb_link { router.push("?crumb={crumb_link}") }
}

pub fn go_to_kitchen() {
  if not @is_kitchen { router.push("?kitchen") }
}

// The oven's crumbs invite the player to share the address, so it has to name them.
pub fn name_if_from_oven(shown: Crumb) {
  if @named is none and shown is :numbered(number) and number > catalog.book_size {
    router.replace("?crumb={number}")
  }
}

// Where the address names no crumb, its step in the history gets a note of the one that's on show,
// for Back and Forward to return to.
pub fn note_if_unnamed(shown: Crumb) {
  if not @is_kitchen and @named is none { write_note(shown.link()) }
}

const note_name = "crumb"

// The router keeps notes of its own there, which have to stay.
fn notes() -> Map<Text, RawJson> {
  json.try_decode<Map<Text, RawJson>>(window.history.state?.as_json() else "") else Map()
}

fn noted_link() -> Text? {
  json.try_decode<Text>(json.encode(try notes().get(note_name)))
}

fn write_note(crumb_link: Str?) {
  var all = notes()
  all[note_name] = json.try_decode<RawJson>(json.encode(crumb_link)) else panic("it isn't JSON")
  window.history.replace_state(JsValue.of_json(json.encode(all)), "")
}

fn was_loaded_by_back_or_forward() -> Bool {
  window.performance.get_entries_by_type("navigation")
    .any(entry => entry.as<PerformanceNavigationTiming>()?.type == :back_forward)
}
