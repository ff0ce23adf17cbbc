// The gauges that are shown over the island during a flight.
import icons { Icon }
import page { Rect }
import ./game
import ./rules/bird
import ./rules/coach
import ./rules/flight
import ./rules/harvest { Harvest, Yield }
import ./rules/island { Wind }
import ./rules/levels
import ./rules/ring
import ./saved

pub view Hud() {
  <div class="hud">
    <header>
      <hgroup>
        <h1>{game.level.title}</h1>
        <p class="goal">{game.goal.title}</p>
        <p class="circuit">"Circuit {game.circuit} of {flight.circuits}"</p>
        <p class="wind"><Icon name={icons.wind}/>{wind_words(game.today.island.wind)}</p>
      </hgroup>
      <div class="controls">
        if game.is_replay {
          <button class="glass" on.click={game.begin(game.level)}>"Fly it yourself"</button>
        }
        <MuteButton/>
        <button
          class="icon"
          aria-label="Pause"
          data-tip="Pause"
          data-tip-keys="P"
          on.click={game.pause()}
        >
          <Icon name={icons.pause}/>
        </button>
      </div>
      if game.way_home is some(way) { <WayHomeGauge is_due={way.is_due}/> }
    </header>
    <Prompt/>
    <footer>
      <Condition/>
      <Fields/>
    </footer>
  </div>
}

// What lies over the sky. A hint may have come in this very frame, so this waits for it to be
// drawn.
pub fn covers() -> List<Rect> {
  await next_draw()
  [".hud hgroup", ".hud .controls", ".hud .way-home", ".hud .prompt"].filter_map(
    selector => page.rect(selector)
  )
}

view MuteButton() {
  <button
    class="icon"
    aria-label="Mute"
    aria-pressed={saved.is_muted}
    data-tip="Mute"
    data-tip-keys="M"
    on.click={saved.toggle_sound()}
  >
    <Icon name={if saved.is_muted { icons.volume_x } else { icons.volume_2 }}/>
  </button>
}

fn wind_words(wind: Wind) -> Text {
  strength = if wind.abs() >= 25 { "Gale" } else { "Breeze" }
  "{strength} {if wind < 0 { "against" } else { "behind" }} her"
}

view Prompt() {
  if game.is_waiting and game.circuit == 1 {
    <div class="prompt">
      <strong>"Press Space or tap to take off"</strong>
      <span>{levels.advice(game.level)}</span>
    </div>
  } else if game.is_waiting {
    <p class="prompt again">
      <strong>"Press Space or tap to fly circuit {game.circuit} again"</strong>
      if game.pilot != :player { "Partly recorded, so no score is saved." }
    </p>
  } else if game.phase == :evening {
    <p class="prompt">
      <strong>
        match game.today.status {
          :home => "Home!"
          :short => "She's short of the eyrie."
          else => "She's down."
        }
      </strong>
      if game.today.weather.has_storm() { "The last storms rain themselves out." }
    </p>
  } else if game.is_replay {
    <p class="prompt">"This is a recording of a perfect flight."</p>
  } else if coach.hint_on(game.level, game.today, game.way_home) is some(hint) {
    <p class="prompt">{hint.words}</p>
  }
}

view WayHomeGauge(is_due: Bool) {
  <p class="tile way-home" class.coming={is_due} role="status">
    <span>"Way home"</span>
    " "
    <strong>
      <Icon name={if is_due { icons.chevrons_up } else { icons.cloud_off }}/>
      if is_due { "Updraft due" } else { "None yet" }
    </strong>
  </p>
}

view Condition() {
  live beats = game.today.bird.strength / bird.beat_cost
  live plumes = game.today.bird.plumes

  <div class="tile condition">
    <span>"Strength"</span>
    <div
      class="pips strength"
      role="img"
      aria-label="Strength for {@beats.with_noun("beat", "beats")}"
    >
      for beat in 0..bird.full_strength / bird.beat_cost { <i class.lit={beat < @beats}></i> }
    </div>
    <span>"Plumes"</span>
    <div class="pips plumes" role="img" aria-label="{@plumes.with_noun("plume", "plumes")} left">
      for plume in 0..bird.all_plumes {
        <span class.lit={plume < @plumes}><Icon name={icons.feather}/></span>
      }
    </div>
  </div>
}

view Fields() {
  live so_far = Harvest(game.today.island, game.today.weather)
  live expected = Harvest(game.today.island, game.forecast)
  live below = game.today.island.field_at(ring.strip_at(game.today.place))?.name

  <ul class="fields" aria-label="Fields">
    for at, now in @so_far.yields key now.field.name {
      <FieldTile now={now} later={@expected.yields[at]} is_below={@below == now.field.name}/>
    }
  </ul>
}

// The bar is solid up to the loads that are sure, and striped where the forecast will change them.
view FieldTile(now: Yield, later: Yield, is_below: Bool) {
  most = harvest.most_loads(now.field.crop)
  due = later.rain - now.rain

  <li class="tile" class.hay={now.field.crop == :hay} class.below={is_below}>
    <strong><CropIcon is_hay={now.field.crop == :hay}/>{now.field.name}</strong>
    <div class="bar">
      <i class="sure" style.width="{100 * min(now.loads, later.loads) / most}%"></i>
      <i class="changing" style.width="{100 * (later.loads - now.loads).abs() / most}%"></i>
    </div>
    <span class="state">{state_words(now)}</span>
    if due > 0 { <span class="due">"{due} due"</span> }
  </li>
}

fn state_words(yield: Yield) -> Text {
  match yield.field.crop {
    :fruit(thirst) => "{yield.loads} of {thirst}"
    :hay if yield.rain == 0 => "Keep dry"
    :hay => "{harvest.hay_loads - yield.loads} spoiled"
  }
}

pub view CropIcon(is_hay: Bool) {
  <Icon name={if is_hay { icons.wheat } else { icons.apple }}/>
}
