// The state of the game, and all the ways in which it changes.
import ./rules/eyrie { Goal }
import ./rules/flight
import ./rules/harvest { Harvest }
import ./rules/levels { Level }
import ./rules/logbook { Logbook }
import ./rules/outlook
import ./rules/recordings
import ./rules/way_home { WayHome }
import ./saved

// After she lands there's a moment to see it, and then the rest of the day is hurried through.
const landing_seconds = 1.0
const shortest_evening_seconds = 2.5

// The title's flight is joined at this tick, when there's already a storm to see.
const title_tick = 745

// The `day` lasts until she's down, and includes any time that she spends waiting.
pub type Phase = title | day | evening | harvest

// Who has flown the day. Going back in the island's recording hands the rest of it to the player.
pub type Pilot = player | recording | recording_then_player

pub var level = Level.pippin
var log = title_flight(Level.pippin, :nest)
pub var phase = Phase.title

pub live today = @log.today
pub live circuit = @log.circuit()

// She waits on the nest until she's set going, at dawn and after going back.
pub live is_waiting = @log.is_waiting()

// Each flight takes its goal from the one before, so the player's choice lasts until the next.
pub live goal = @today.goal

pub var is_paused = false

pub var pilot = Pilot.recording

// Whether the island's recorded flight is being played, in place of the player's own.
pub live is_replay = @pilot == :recording

pub live is_under_way = @phase is :day | :evening

// This goes up as a flight begins or goes back, so that the picture knows to start afresh.
pub var flight_number = 0

var evening_seconds = 0.0

// Only a beat that lifts water can change this, so it isn't worked out again at every tick.
pub var forecast = outlook.forecast(title_flight(Level.pippin, :nest).today)

// A flight for the nest has none. It's changed only by such a beat, or by her being grounded.
pub var way_home: WayHome? = none

// How much of the next tick has already gone by.
pub var tick_share = 0.0

// The keys and fingers that are asking her to beat.
var held = Set<Text>()

// A tap can begin and end between two ticks, or during a beat, so it's kept until she can answer
// it.
var is_tap_waiting = false

// The player may leave as soon as she's down, so her loads and her homecoming are saved by then.
tested claim if @pilot == :player and @today.status != :flying {
  saved.best_score(@level, @goal) is some(best)
    and best.loads >= Harvest(@level.island(), @forecast).loads()
    and (best.stars > 0 or @today.status != :home)
}

pub fn begin(chosen: Level) { open(chosen, Logbook(chosen.island(), @goal), :day, :player) }

pub fn go_back() {
  @log.go_back()
  if @circuit == 1 {
    begin(@level)
  } else {
    open(@level, @log, :day, if @pilot == :player { :player } else { :recording_then_player })
  }
}

pub fn watch() {
  open(@level, Logbook(@level.island(), @goal), :day, :recording)
}

pub fn show_title(flying_for: Goal) {
  open(@level, title_flight(@level, flying_for), :title, :recording)
}

fn title_flight(shown: Level, flying_for: Goal) -> Logbook {
  var recorded = Logbook(shown.island(), flying_for)
  for _ in 0..title_tick {
    recorded.advance(recordings.wants_beat(shown, recorded.today))
  }

  recorded
}

fn open(chosen: Level, opened: Logbook, first_phase: Phase, flown_by: Pilot) {
  (@level, @log, @phase, @pilot) = (chosen, opened, first_phase, flown_by)
  if @is_replay { @log.set_going() }  // A recording waits for no press.
  look_ahead()
  @is_paused = false
  @flight_number += 1
  (@tick_share, @evening_seconds) = (0.0, 0.0)
  release_all()
}

fn look_ahead() {
  @forecast = outlook.forecast(@today)
  @way_home = if @goal == :eyrie { WayHome.of(@today) } else { none }
}

pub fn pause() {
  @is_paused = @is_under_way
  release_all()
}

pub fn resume() { @is_paused = false }

// These keys are hers only while a flight is under way and isn't paused.
pub fn is_beat_key(key: Str) -> Bool { @is_under_way and not @is_paused and key is " " | "ArrowUp" }

pub fn press(control: Str) {
  if @is_waiting { @log.set_going() }
  if @held.has(control) { return }
  @held.add(control)
  @is_tap_waiting = true
}

pub fn release(control: Str) { @held.swap_remove(control) }

fn release_all() {
  @held = Set<Text>()
  @is_tap_waiting = false
}

pub fn pass_time(seconds: F64) {
  if @is_paused or @is_waiting { return }
  match @phase {
    :title => {
      run_ticks(seconds)
      if @today.status != :flying {
        open(@level, Logbook(@level.island(), @goal), :title, :recording)
      }
    }
    :day => {
      run_ticks(seconds)
      if @today.status != :flying { end_flight() }
    }
    :evening => pass_evening(seconds)
    :harvest => return
  }
}

// The harvest is settled once she's down, and the player may not stay to see it.
fn end_flight() {
  @phase = :evening
  look_ahead()
  if @pilot == :player { saved.add_score(@level, outlook.at_harvest(@today)) }
}

// An early fall leaves more of the day to get through.
fn pass_evening(seconds: F64) {
  @evening_seconds += seconds
  haste = if @today.status == :grounded { 27.0 } else { 9.0 }
  run_ticks(if @evening_seconds < landing_seconds { seconds } else { haste * seconds })
  if @today.is_over() and @evening_seconds >= shortest_evening_seconds { @phase = :harvest }
}

fn run_ticks(seconds: F64) {
  @tick_share += seconds * F64(flight.ticks_per_second)
  while @tick_share >= 1.0 and not @today.is_over() {
    @tick_share -= 1.0
    tick()
  }
}

fn tick() {
  is_pressed = @is_tap_waiting or not @held.is_empty()
  wants_beat = if @is_replay { recordings.wants_beat(@level, @today) } else { is_pressed }
  if @today.bird.wing == 0 { @is_tap_waiting = false }
  @log.advance(wants_beat)
  if @today.fresh_beat() is some(beat) and beat.water > 0 { look_ahead() }
}
