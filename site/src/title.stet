// The first screen. A recorded flight plays behind it.
import widgets/dialog
import ./game
import ./help
import ./rules/levels { Level }

pub view Title() {
  var shows_rules = false

  <div class="title">
    <hgroup>
      <h1>"Wings That Make Weather"</h1>
      <p>"Her wingbeats raise storms. Water the orchards, spare the hay, and get home."</p>
    </hgroup>
    <div class="row actions">
      <button class="primary" autofocus on.click={game.begin(game.level)}>
        "Fly {game.level.title}"
      </button>
      <button class="glass" on.click={@shows_rules = true}>"How to fly"</button>
    </div>
    <nav aria-label="Islands">
      for level in Level.all { <IslandButton level={level}/> }
    </nav>
  </div>
  if @shows_rules {
    <dialog.Dialog aria-label="How to fly" on.close={@shows_rules = false}>
      <h2>"How to fly"</h2>
      <help.Rules/>
      <footer><button class="primary" on.click={@shows_rules = false}>"Got it"</button></footer>
    </dialog.Dialog>
  }
}

view IslandButton(level: Level) {
  <button class="glass" on.click={game.begin(level)}>
    <strong>{level.title}</strong>
  </button>
}
