// All that a key may do while it's still down, and repeating. The page and the pause dialog hand
// every repeat to this file, so none works a shortcut.
import ./game

// The keys that have been pressed afresh on the report that's showing.
var pressed_on_report = Set<Text>()

task forget_the_last_report {
  run while game.phase != :harvest

  @pressed_on_report = Set<Text>()
}

pub fn note_fresh_press(key: Str) {
  if game.phase == :harvest { @pressed_on_report.add(key) }
}

pub fn repeat_on_page(event: KeyEvent) {
  // A beat key keeps her beating, even after a pause, but doesn't set her going.
  if game.is_beat_key(event.key) and not game.is_waiting { game.press(event.key) }

  // Only a key that was pressed on the report may scroll it or move its focus.
  if game.phase == :harvest and not @pressed_on_report.has(event.key) { event.prevent_default() }
}

// It may scroll the dialog or move its focus, but not close it or press its button.
pub fn repeat_in_pause_dialog(event: KeyEvent) {
  if event.key is "Escape" | "Enter" | " " { event.prevent_default() }
}
