// What's kept in the browser between visits.
import storage
import ./rules/flight { Flight }
import ./rules/levels { Level }
import ./rules/scores { Score, Scores }

live scores_slot = storage.slot("scores", Scores {})
live muted_slot = storage.slot("muted", false)

pub live best_scores = @scores_slot.value
pub live is_muted = @muted_slot.value

pub fn add_score(level: Level, today: Flight) {
  proved require today.is_over()

  score = Score.of(today)
  @scores_slot.change(it => it.add(level, score))
}

pub fn toggle_sound() { @muted_slot.set(not @is_muted) }
