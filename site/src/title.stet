// The first screen. A recorded flight plays behind it.
import icons { Icon }
import widgets/dialog
import ./game
import ./help
import ./rules/eyrie { Goal }
import ./rules/harvest { Star }
import ./rules/levels { Level }
import ./saved

pub view Title() {
  var shows_rules = false

  <div class="title">
    <div class="contents">
      <hgroup>
        <h1>"Wings That Make Weather"</h1>
        <p>"Her wingbeats raise storms. Water the orchards, spare the hay, and get home."</p>
      </hgroup>
      <div class="row actions">
        <GoalChoice/>
        <button class="primary" autofocus on.click={game.begin(game.level)}>
          "Fly {game.level.title}"
        </button>
        <button class="glass" on.click={@shows_rules = true}>"How to fly"</button>
      </div>
      <nav aria-label="Islands">
        for level in Level.all { <IslandButton level={level}/> }
      </nav>
    </div>
  </div>
  if @shows_rules {
    <dialog.Dialog aria-label="How to fly" on.close={@shows_rules = false}>
      <h2 tabindex="-1" autofocus>"How to fly"</h2>
      <help.Rules/>
      <footer><button class="primary" on.click={@shows_rules = false}>"Got it"</button></footer>
    </dialog.Dialog>
  }
}

view GoalChoice() {
  <div class="segmented goals" role="group" aria-label="What to fly for">
    for goal in Goal.all {
      <button
        class="glass"
        aria-pressed={goal == game.goal}
        on.click={if goal != game.goal { game.show_title(goal) }}
      >
        {goal.title}
      </button>
    }
  </div>
}

view IslandButton(level: Level) {
  live best = saved.best_score(level, game.goal)
  live stars = @best?.stars else 0

  <button class="glass" on.click={game.begin(level)}>
    <strong>{level.title}</strong>
    <span class="score">
      <span class="stars" role="img" aria-label={@stars.with_noun("star", "stars")}>
        for star in 0..Star.all.size {
          <span class.earned={star < @stars}><Icon name={icons.star}/></span>
        }
      </span>
      if @best is some(best) { <small>{best.loads.with_noun("load", "loads")}</small> }
    </span>
  </button>
}
