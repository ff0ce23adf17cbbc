// A game in which an enormous bird raises storms with her wingbeats, to water an island's orchards.
import ./game
import ./hud { Hud }
import ./report { Report }
import ./stage { Stage }

fn is_beat_key(event: KeyEvent) -> Bool { event.key is " " | "ArrowUp" }

fn key_down(event: KeyEvent) {
  if game.phase == :harvest or not is_beat_key(event) { return }
  event.prevent_default()
  game.press(event.key)
}

// A key that's let go in another window is never reported.
task release_on_leaving {
  loop {
    await Window.wait_for(["blur"])
    game.release_all()
  }
}

view Page() {
  <main class="light" on.keydown={key_down(event)} on.keyup={game.release(event.key)}>
    <Stage/>
    if game.phase == :harvest { <Report/> } else { <Hud/> }
  </main>
}
