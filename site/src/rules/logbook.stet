// A flight, and the presses that made it. To go back a circuit, the later presses are struck out,
// and the day is flown again from dawn with the rest.
import ./eyrie { Goal }
import ./flight { Flight, circuit_ticks }
import ./island { Island }

// The day that's flown from dawn with these presses, without going back.
spec fn straight_through(island: Island, goal: Goal, presses: [Bool]) -> Flight {
  claim result.ticks <= presses.size

  last = presses.last() else return Flight(island, goal: goal)
  before = straight_through(island, goal, presses[..presses.size - 1])
  if before.after_tick(last) returns _ { before.after_tick(last) } else { before }
}

// If she's down after the first presses, the rest take her no further.
proof fn stays_down(island: Island, goal: Goal, presses: [Bool], count: Int) {
  require 0 <= count <= presses.size

  spec earlier = straight_through(island, goal, presses[..count])
  spec later = straight_through(island, goal, presses)
  claim if earlier.status != :flying {
    later.status == earlier.status and later.distance == earlier.distance
  }

  if count < presses.size { stays_down(island, goal, presses[..presses.size - 1], count) }
}

// How far she has got since dawn, or since she last went back. She waits on the nest until she's
// set going, and her first tick comes a moment after that.
type Progress = waiting | set_going | has_flown

pub type Logbook {
  pub readonly today: Flight,
  progress: Progress = :waiting,
  // Whether a beat was asked for, in each tick that has been kept.
  presses: List<Bool> = [],
}
  // However often she has gone back, nothing is left of the flying that wasn't kept.
  claim @today == straight_through(@today.island, @today.goal, @presses)
  // Until she has flown, she's at the very start of a circuit.
  claim @progress == :has_flown or (@today.status == :flying and @today.ticks % 720 == 0)

pub fn Logbook.new(island: Island, goal: Goal) -> Logbook {
  claim result.today == Flight(island, goal: goal) and result.circuit() == 1 and result.is_waiting()

  Logbook { today: Flight(island, goal: goal) }
}

pub fn Logbook.is_waiting(self) -> Bool { @progress == :waiting }

// The circuit that she's about to fly, is on, or ended on.
pub fn Logbook.circuit(self) -> Int {
  claim 1 <= result <= 4
  claim result == @today.circuit()
    or (@today.status == :flying and @today.ticks == (result - 1) * 720)

  if @progress == :has_flown { @today.circuit() } else { flight.circuit_of(@today.ticks + 1) }
}

pub fn Logbook.set_going(edit self) {
  claim not @is_waiting() and @circuit() == old @circuit()
  claim @today == old @today and @presses == old @presses

  if @is_waiting() { @progress = :set_going }
}

pub fn Logbook.advance(edit self, wants_beat: Bool) {
  claim @today == (old @today).after_tick(wants_beat) and @circuit() == @today.circuit()
  claim @presses == old @presses + [wants_beat] and not @is_waiting()

  @today.advance(wants_beat)
  @presses.push(wants_beat)
  @progress = :has_flown
}

// If she's waiting, she's already at the start of her circuit, so this goes to the one before.
pub fn Logbook.go_back(edit self) {
  claim @circuit() == (if old @is_waiting() { max(old @circuit() - 1, 1) } else { old @circuit() })
  claim @today.ticks == (@circuit() - 1) * 720 and @presses == (old @presses)[..@today.ticks]
  claim @today.island == old @today.island and @today.goal == old @today.goal
  claim @is_waiting()

  // It never skips her ahead, or leaves her with no flight to go on with.
  claim @today.distance <= old @today.distance
  claim @today.status == :flying and @today.place == @today.island.nest

  circuit = if @is_waiting() { max(@circuit() - 1, 1) } else { @circuit() }
  @progress = :waiting
  @presses.truncate((circuit - 1) * circuit_ticks)
  @today = Flight(copy @today.island, goal: @today.goal)
  for at, wants_beat in @presses {
    invariant @today == straight_through(old @today.island, old @today.goal, @presses[..at])
    invariant @today.status != :flying or @today.ticks == at

    @today.advance(wants_beat)
  }

  proof stays_down(@today.island, @today.goal, old @presses, @presses.size)
}

// This is here to be proved. A press that begins no beat changes nothing, so the same beats make
// the same day, however they were asked for.
pub fn only_beats_matter(today: Flight) -> Bool {
  claim result

  (pressed, left_alone) = (today.after_tick(true), today.after_tick(false))
  (today.status == :flying and pressed.bird.wing == 1) or pressed == left_alone
}
