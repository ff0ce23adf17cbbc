// What's kept in the browser between visits.
import storage
import ./rules/levels { Level }
import ./rules/scores { Score, Scores }

live slot = storage.slot("scores", Scores {})

pub live best_scores = @slot.value

pub fn add_score(level: Level, score: Score) { @slot.change(it => it.add(level, score)) }
