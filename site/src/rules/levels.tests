import ./harvest
import ./helpers { flown }
import ./recordings

test "every island's recorded flight earns three stars, without a scrape" {
  level = each(Level.all)
  today = flown(level.island(), it => recordings.wants_beat(level, it))
  expect harvest.stars(today) == [:home, :good_harvest, :perfect_harvest]
  expect today.bird.plumes == 3
}

test "no island's harvest is made perfect just by holding the key down, or good by leaving it" {
  island = each(Level.all).island()
  expect not harvest.stars(flown(island, _ => true)).has(:perfect_harvest)
  expect harvest.stars(flown(island, _ => false)) == []
}

test "each island leads to the next, and the last to none" {
  expect Level.pippin.next() == :haymaker and Level.dry_teeth.next() is none
}
