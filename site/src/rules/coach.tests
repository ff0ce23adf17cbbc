import ./harvest
import ./helpers { back_under_her_cloud, sample_island }
import ./levels { Level }

// The hints that a player sees, in order, who holds the key in just these ticks.
fn hints_until(last_tick: Int, hold_from: Int, hold_to: Int) -> List<Hint> {
  var today = Flight(sample_island()), seen = List<Hint>()
  while today.ticks < last_tick {
    today.advance(hold_from <= today.ticks < hold_to)
    if hint(today) is some(shown) and seen.last() != shown { seen.push(shown) }
  }

  seen
}

test "a player is led down to the lake, told to beat, and told of the storm" {
  expect hints_until(200, 80, 180) == [:mist_ahead, :over_mist, :brewing]
}

test "a player who only glides is told to climb" { expect hints_until(240, 0, 0).has(:too_low) }

test "a player who never lets go is told why she has stopped beating" {
  expect hints_until(160, 0, 160).last() == :spent
}

// The wind carries the cloud clear of the lake, where she'd be told to beat instead.
test "a player who comes around under her own cloud is told of its draft" {
  expect hint(back_under_her_cloud(150, wind: 16)) == :downdraft
  expect hint(back_under_her_cloud(125, wind: 16)) == :updraft
}

test "a player who only does what the hints say, a little late, gets home with a good harvest" {
  delay = each(3, 6, 9, 12)
  var today = Flight(Level.pippin.island()), orders = List.filled(delay, true)
  while not today.is_over() {
    orders.push(hint(today) is some(:over_mist | :too_low))
    today.advance(orders.remove(0))
  }

  expect harvest.stars(today)[..2] == [:home, :good_harvest]
}
