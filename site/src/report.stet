// The page beside the harvest map, which says how the day went.
import fields
import icons { Icon }
import extra/data_table
import ./game
import ./hud { CropIcon }
import ./rules/harvest { Harvest, Star }
import ./rules/ledger { Ledger }

pub view Report() {
  live gathered = Harvest(game.today.island, game.today.weather)

  <section class="report" aria-label="Harvest">
    <hgroup>
      <p>
        "{game.level.title}, for the {game.goal.name}"
        match game.pilot {
          :player => ""
          :recording => ", as recorded"
          :recording_then_player => ", partly as recorded"
        }
      </p>
      // The heading takes the focus, so that a late press of Space doesn't set off a button.
      <h1 tabindex="-1" autofocus>{headline()}</h1>
      <p class="total">
        <strong>"{@gathered.loads()} of {@gathered.most_loads()}"</strong>
        " loads harvested"
      </p>
    </hgroup>
    <Stars gathered={@gathered}/>
    <Yields gathered={@gathered}/>
    <Effort ledger={Ledger.of(game.today)}/>
    <Choices/>
  </section>
}

// Moving on is the main choice once she has brought in a good harvest and got home.
view Choices() {
  live is_won = not game.is_replay
    and game.today.status == :home
    and harvest.stars(game.today).has(:good_harvest)

  <footer>
    <button
      class.primary={not @is_won or game.level.next() is none}
      on.click={game.begin(game.level)}
    >
      if game.is_replay { "Fly it yourself" } else { "Fly again" }
    </button>
    <button on.click={game.go_back()}>"Back a circuit"</button>
    if game.level.next() is some(next) {
      <button class.primary={@is_won} on.click={game.begin(next)}>"Next island"</button>
    }
    <button on.click={game.watch()}>"Watch a perfect flight"</button>
    <button on.click={game.show_title(game.goal)}>"Islands"</button>
  </footer>
}

fn headline() -> Text {
  match game.today.status {
    :home => "Home by dusk"
    :short => "Short of the eyrie"
    else => "Down on circuit {game.circuit}"
  }
}

view Stars(gathered: Harvest) {
  live earned = harvest.stars(game.today)

  <ul class="stars">
    for star in Star.all {
      <li class.earned={@earned.has(star)}>
        <Icon name={icons.star}/>
        <span class="sr-only">
          if @earned.has(star) { "Earned: " } else { "Missed: " }
        </span>
        <span>{goal(star, gathered)}</span>
      </li>
    }
  </ul>
}

fn goal(star: Star, gathered: Harvest) -> Text {
  match star {
    :home if game.goal == :eyrie => "Up to the eyrie"
    :home => "Back to the nest"
    :good_harvest => "{gathered.good_loads()} loads or more"
    :perfect_harvest => "A perfect harvest"
  }
}

data Row { name: Text, is_hay: Bool, rain: Int, loads: Int, most: Int }
Row is fields.Fields

view Yields(gathered: Harvest) {
  live rows = gathered.yields.map(each => Row {
    name: each.field.name,
    is_hay: each.field.crop == :hay,
    rain: each.rain,
    loads: each.loads,
    most: harvest.most_loads(each.field.crop),
  })

  live columns = [
    data_table.column("name", "Field", sortable: false),
    data_table.column("rain", "Rain", sortable: false, numeric: true),
    data_table.column("loads", "Loads", sortable: false, numeric: true),
  ]
  live table = data_table.table(@rows, row => row.name, @columns)

  <data_table.Table table={@table} label="Fields" cards={false} class="yields">
    view cell(row, column) {
      match column {
        "name" => <span class="field" class.hay={row.is_hay}>
          <CropIcon is_hay={row.is_hay}/>{row.name}
        </span>
        "rain" => "{row.rain}"
        else => <span class.short={row.loads < row.most}>"{row.loads} of {row.most}"</span>
      }
    }
  </data_table.Table>
}

// This is the map's key as well.
view Effort(ledger: Ledger) {
  <ul class="key">
    <li>
      <i class="wet"></i>
      "{ledger.wet_beats.with_noun("beat", "beats")} lifted {ledger.lifted} units of water."
    </li>
    <li>
      <i class="dry"></i>
      "{ledger.dry_beats.with_noun("beat", "beats")} lifted only her."
      if ledger.wasted_beats > 0 {
        " Another {ledger.wasted_beats} lifted nothing, in thin air."
      }
    </li>
    <li>
      <i class="rain"></i>
      "{ledger.on_orchards} fell on orchards, {ledger.on_hay} on hay and {ledger.elsewhere} elsewhere."
      if ledger.aloft > 0 { " Another {ledger.aloft} stayed in the sky." }
    </li>
    <li><i class="track"></i>"Each track is a circuit, with the first inside."</li>
    if game.goal == :eyrie {
      updrafts = game.today.dusk_updrafts.size
      <li><i class="approach"></i>"The approach to the eyrie."</li>
      <li>
        <i class="updraft"></i>"{updrafts.with_noun("strong updraft", "strong updrafts")} at dusk."
      </li>
    }
  </ul>
}
