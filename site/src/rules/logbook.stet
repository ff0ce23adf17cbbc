// A flight, and the presses that made it. To go back a circuit, the later presses are struck out,
// and the day is flown again from dawn with the rest.
import ./eyrie { Goal }
import ./flight { Flight, circuit_ticks }
import ./island { Island }

// The day that's flown from dawn with these presses, without going back.
spec fn straight_through(island: Island, goal: Goal, presses: [Bool]) -> Flight {
  claim result.ticks <= presses.size

  last = presses.last() else return Flight(island, goal: goal)
  before = straight_through(island, goal, presses[..presses.size - 1])
  if before.after_tick(last) returns _ { before.after_tick(last) } else { before }
}

// If she's down after the first presses, the rest take her no further.
proof fn stays_down(island: Island, goal: Goal, presses: [Bool], count: Int) {
  require 0 <= count <= presses.size

  spec earlier = straight_through(island, goal, presses[..count])
  spec later = straight_through(island, goal, presses)
  claim if earlier.status != :flying {
    later.status == earlier.status and later.distance == earlier.distance
  }

  if count < presses.size { stays_down(island, goal, presses[..presses.size - 1], count) }
}

pub type Logbook {
  pub readonly today: Flight,
  // The one that she's on or came down on, counting from 1. After going back it's the one ahead.
  pub readonly circuit: Int = 1,
  // Whether a beat was asked for, in each tick that has been kept.
  presses: List<Bool> = [],
}
  // However often she has gone back, nothing is left of the flying that wasn't kept.
  claim @today == straight_through(@today.island, @today.goal, @presses)
  claim 1 <= @circuit <= 4
  claim @circuit == @today.circuit()
    or (@today.status == :flying and @today.ticks == (@circuit - 1) * 720)

pub fn Logbook.new(island: Island, goal: Goal) -> Logbook {
  claim result.today == Flight(island, goal: goal) and result.circuit == 1

  Logbook { today: Flight(island, goal: goal) }
}

pub fn Logbook.advance(edit self, wants_beat: Bool) {
  claim @today == (old @today).after_tick(wants_beat) and @circuit == @today.circuit()
  claim @presses == old @presses + [wants_beat]

  @today.advance(wants_beat)
  @presses.push(wants_beat)
  @circuit = @today.circuit()
}

// If she's waiting, she's already at the start of her circuit, so this goes to the one before.
pub fn Logbook.go_back(edit self, is_waiting: Bool) {
  claim @circuit == (if is_waiting { max(old @circuit - 1, 1) } else { old @circuit })
  claim @today.ticks == (@circuit - 1) * 720 and @presses == (old @presses)[..@today.ticks]
  claim @today.island == old @today.island and @today.goal == old @today.goal

  // It never skips her ahead, or leaves her with no flight to go on with.
  claim @today.distance <= old @today.distance
  claim @today.status == :flying and @today.place == @today.island.nest

  if is_waiting and @circuit > 1 { @circuit -= 1 }
  @presses.truncate((@circuit - 1) * circuit_ticks)
  @today = Flight(copy @today.island, goal: @today.goal)
  for at, wants_beat in @presses {
    invariant @today == straight_through(old @today.island, old @today.goal, @presses[..at])
    invariant @today.status != :flying or @today.ticks == at

    @today.advance(wants_beat)
  }

  proof stays_down(@today.island, @today.goal, old @presses, @presses.size)
}

// This is here to be proved. A press that begins no beat changes nothing, so the same beats make
// the same day, however they were asked for.
pub fn only_beats_matter(today: Flight) -> Bool {
  claim result

  (pressed, left_alone) = (today.after_tick(true), today.after_tick(false))
  (today.status == :flying and pressed.bird.wing == 1) or pressed == left_alone
}
