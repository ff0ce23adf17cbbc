// What's kept in the browser between visits.
import storage
import ./rules/eyrie { Goal }
import ./rules/flight { Flight }
import ./rules/levels { Level }
import ./rules/scores { Score, Scores }

// Each goal has its own slot, so that a tab that was opened before there was an eyrie can't drop
// the eyrie's scores as it saves the nest's.
live nest_slot = storage.slot("scores", Scores {})
live eyrie_slot = storage.slot("eyrie_scores", Scores {})
live muted_slot = storage.slot("muted", false)

pub live is_muted = @muted_slot.value

pub fn best_score(level: Level, goal: Goal) -> Score? {
  match goal {
    :nest => @nest_slot.value.on(level)
    :eyrie => @eyrie_slot.value.on(level)
  }
}

pub fn add_score(level: Level, today: Flight) {
  proved require today.is_over()

  score = Score.of(today)
  match today.goal {
    :nest => @nest_slot.change(it => it.add(level, score))
    :eyrie => @eyrie_slot.change(it => it.add(level, score))
  }
}

pub fn toggle_sound() { @muted_slot.set(not @is_muted) }
