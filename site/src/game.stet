// The state of the game, and all the ways in which it changes.
import ./rules/flight { Flight }
import ./rules/levels { Level }
import ./rules/outlook

// After she lands there's a moment to see it, and then the rest of the day is hurried through.
const landing_seconds = 1.0
const shortest_evening_seconds = 2.5

pub type Phase = perched | flying | evening | harvest

pub var level = Level.pippin
pub var today = Flight(Level.pippin.island())
pub var phase = Phase.perched

pub var is_paused = false

pub live is_under_way = @phase is :perched | :flying | :evening

// This counts the flights that have been begun, so that the picture can tell one from the next.
pub var flight_number = 0

var evening_seconds = 0.0

// Only a beat that lifts water can change this, so it isn't worked out again at every tick.
pub var forecast = Flight(Level.pippin.island()).weather

// How much of the next tick has already gone by.
pub var tick_share = 0.0

// The keys and fingers that are asking her to beat.
var held = Set<Text>()

// A tap can begin and end between two ticks, or during a beat, so it's kept until she can answer
// it.
var is_tap_waiting = false

pub fn begin(chosen: Level) {
  @level = chosen
  @today = Flight(chosen.island())
  @forecast = @today.weather
  @phase = :perched
  @is_paused = false
  @flight_number += 1
  (@tick_share, @evening_seconds) = (0.0, 0.0)
  release_all()
}

pub fn pause() {
  @is_paused = @is_under_way
  release_all()
}

pub fn resume() { @is_paused = false }

pub fn press(control: Str) {
  if @phase == :perched { @phase = :flying }
  if @held.has(control) { return }
  @held.add(control)
  @is_tap_waiting = true
}

pub fn release(control: Str) { @held.swap_remove(control) }

fn release_all() {
  @held = Set<Text>()
  @is_tap_waiting = false
}

pub fn pass_time(seconds: F64) {
  if @is_paused { return }
  match @phase {
    :flying => {
      run_ticks(seconds)
      if @today.status != :flying { @phase = :evening }
    }
    :evening => pass_evening(seconds)
    :perched | :harvest => return
  }
}

// An early fall leaves more of the day to get through.
fn pass_evening(seconds: F64) {
  @evening_seconds += seconds
  haste = if @today.status == :home { 9.0 } else { 27.0 }
  run_ticks(if @evening_seconds < landing_seconds { seconds } else { haste * seconds })
  if @today.is_over() and @evening_seconds >= shortest_evening_seconds { @phase = :harvest }
}

fn run_ticks(seconds: F64) {
  @tick_share += seconds * F64(flight.ticks_per_second)
  while @tick_share >= 1.0 and not @today.is_over() {
    @tick_share -= 1.0
    tick()
  }
}

fn tick() {
  wants_beat = @is_tap_waiting or not @held.is_empty()
  if @today.bird.wing == 0 { @is_tap_waiting = false }
  @today.advance(wants_beat)
  if @today.fresh_beat() is some(beat) and beat.water > 0 { @forecast = outlook.forecast(@today) }
}
