// The state of the game, and all the ways in which it changes.
import ./rules/flight { Flight }
import ./rules/levels { Level }
import ./rules/outlook

pub type Phase = perched | flying

pub var level = Level.pippin
pub var today = Flight(Level.pippin.island())
pub var phase = Phase.perched

// Only a beat that lifts water can change this, so it isn't worked out again at every tick.
pub var forecast = outlook.forecast(Flight(Level.pippin.island()))

// How much of the next tick has already gone by.
pub var tick_share = 0.0

// The keys and fingers that are asking her to beat.
var held = Set<Text>()

// A tap can begin and end between two ticks, or during a beat, so it's kept until she can answer
// it.
var is_tap_waiting = false

pub fn press(control: Str) {
  if @phase == :perched { @phase = :flying }
  if @held.has(control) { return }
  @held.add(control)
  @is_tap_waiting = true
}

pub fn release(control: Str) { @held.swap_remove(control) }

pub fn release_all() {
  @held = Set<Text>()
  @is_tap_waiting = false
}

pub fn pass_time(seconds: F64) {
  if @phase != :flying { return }
  @tick_share += seconds * F64(flight.ticks_per_second)
  while @tick_share >= 1.0 {
    @tick_share -= 1.0
    tick()
  }
}

fn tick() {
  wants_beat = @is_tap_waiting or not @held.is_empty()
  if @today.bird.wing == 0 { @is_tap_waiting = false }
  @today.advance(wants_beat)
  if @today.fresh_beat() is some(beat) and beat.water > 0 { @forecast = outlook.forecast(@today) }
}
