import widgets/dialog
import widgets/shortcuts { Command }
import ./game
import ./held_keys
import ./help

// The dialog keeps its keys from the page, so it has to hear P for itself.
const commands = [Command { id: true, label: "Fly on", keys: "p" }]

var listener = shortcuts.Listener()

fn key_down(event: KeyEvent) {
  if event.repeat {
    held_keys.repeat_in_pause_dialog(event)
  } else if @listener.press(event, commands) is not none {
    game.resume()
  }
}

pub view PauseDialog() {
  <dialog.Dialog aria-label="Paused" on.close={game.resume()} on.keydown={key_down(event)}>
    <h2>"Paused"</h2>
    <div class="row">
      <button class="primary" autofocus on.click={game.resume()}>"Fly on"</button>
      <button on.click={game.go_back()}>"Back a circuit"</button>
      <button on.click={game.begin(game.level)}>"Start over"</button>
      <button on.click={game.show_title(game.goal)}>"Islands"</button>
    </div>
    <help.Rules/>
    <p class="muted">"In flight, P pauses, B goes back a circuit, R starts over and M mutes."</p>
  </dialog.Dialog>
}
