// A flight, and the presses that made it. To go back a circuit, the later presses are struck out,
// and the day is flown again from dawn with the rest.
import ./eyrie { Goal }
import ./flight { Flight, circuit_ticks }
import ./island { Island }

pub type Logbook {
  pub readonly today: Flight,
  // The one that she's on or came down on, counting from 1. After going back it's the one ahead.
  pub readonly circuit: Int = 1,
  // Whether a beat was asked for, in each tick that has been kept.
  presses: List<Bool> = [],
}

pub fn Logbook.new(island: Island, goal: Goal) -> Logbook {
  Logbook { today: Flight(island, goal: goal) }
}

pub fn Logbook.advance(edit self, wants_beat: Bool) {
  @today.advance(wants_beat)
  @presses.push(wants_beat)
  @circuit = @today.circuit()
}

// If she's waiting, she's already at the start of her circuit, so this goes to the one before.
pub fn Logbook.go_back(edit self, is_waiting: Bool) {
  if is_waiting and @circuit > 1 { @circuit -= 1 }
  @presses.truncate((@circuit - 1) * circuit_ticks)
  @today = Flight(copy @today.island, goal: @today.goal)
  for wants_beat in @presses { @today.advance(wants_beat) }
}
