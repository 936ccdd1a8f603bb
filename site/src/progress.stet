// What's kept in the browser between visits.
import storage
import ./attempt { Win }
import ./rules/scores { Scores }

live saved = storage.slot("scores", Scores {})

pub live scores = @saved.value

pub fn record(win: Win) { @saved.change(it => win.add_to(edit it)) }
