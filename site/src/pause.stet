import widgets/dialog
import ./game
import ./help

// The dialog keeps its keys from the page, so it has to hear P for itself.
pub view PauseDialog() {
  <dialog.Dialog
    aria-label="Paused"
    on.close={game.resume()}
    on.keydown={if event.key is "p" | "P" and not event.repeat { game.resume() }}
  >
    <h2>"Paused"</h2>
    <div class="row">
      <button class="primary" autofocus on.click={game.resume()}>"Fly on"</button>
      <button on.click={game.begin(game.level)}>"Start over"</button>
      <button on.click={game.show_title()}>"Islands"</button>
    </div>
    <help.Rules/>
    <p class="muted">"In flight, P pauses, R starts over and M mutes."</p>
  </dialog.Dialog>
}
