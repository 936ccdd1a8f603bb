// What's kept in the browser between visits.
import storage
import ./rules/scores { Scores, Stars }

live saved = storage.slot("scores", Scores {})

pub live scores = @saved.value

pub fn record(number: Int, stars: Stars) { @saved.change(it => it.record(number, stars)) }
