// A game in which an enormous bird raises storms with her wingbeats, to water an island's orchards.
import browser
import widgets/shortcuts { Command }
import widgets/tooltips
import ./fingers
import ./game
import ./held_keys
import ./hud { Hud }
import ./pause { PauseDialog }
import ./report { Report }
import ./saved
import ./stage { Stage }
import ./title { Title }

// A score can only be saved by way of `add_score`, which works it out from a finished flight.
claim never uses Storage.set except [saved.add_score, saved.toggle_sound]

type Shortcut = pause | go_back | start_over | mute

const commands = [
  Command { id: Shortcut.pause, label: "Pause", keys: "p" },
  Command { id: Shortcut.pause, label: "Pause", keys: "escape" },
  Command { id: Shortcut.go_back, label: "Back a circuit", keys: "b" },
  Command { id: Shortcut.start_over, label: "Start over", keys: "r" },
  Command { id: Shortcut.mute, label: "Mute", keys: "m" },
]

var listener = shortcuts.Listener()

// During a flight, Space mustn't scroll the page or press a button that has kept the focus.
fn keep_beat_key_from_browser(event: KeyEvent) {
  if game.is_beat_key(event.key) { event.prevent_default() }
}

fn key_down(event: KeyEvent) {
  keep_beat_key_from_browser(event)
  if event.repeat { held_keys.repeat_on_page(event) } else { fresh_press(event) }
}

fn fresh_press(event: KeyEvent) {
  held_keys.note_fresh_press(event.key)
  if game.is_beat_key(event.key) {
    game.press(event.key)
  } else if @listener.press(event, commands) is some(shortcut) {
    match shortcut {
      :pause => game.pause()
      :mute => saved.toggle_sound()
      :go_back => if game.phase != :title { game.go_back() }
      :start_over => if game.phase != :title { game.begin(game.level) }
    }
  }
}

fn key_up(event: KeyEvent) {
  keep_beat_key_from_browser(event)
  game.release(event.key)
}

task pause_on_leaving {
  loop {
    await Window.wait_for(["blur", "visibilitychange"])

    // A key that's let go in another window is never reported, so pausing lets go of them all.
    if game.phase == :day and not game.is_waiting { game.pause() }
  }
}

view Page() {
  <main
    class="light"
    on.mount={fingers.hear_every_tap(element)}
    on.keydown={key_down(event)}
    on.keyup={key_up(event)}
  >
    <Stage/>
    match game.phase {
      :title => <Title/>
      :day | :evening => <Hud/>
      :harvest => <Report/>
    }
    if game.is_paused { <PauseDialog/> }
    <tooltips.Tooltips/>
  </main>
}
