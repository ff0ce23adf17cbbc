import ../rules/helpers { flown }
import ../rules/levels { Level }

test "after a storm of 10 on Pippin Vale, 10 of its 24 trees are in fruit, and all the hay stands" {
  today = flown(Level.pippin.island(), it => it.ticks == 0 or 105 <= it.ticks < 159)
  gathered = Harvest(today.island, today.weather)
  counts = [0, 1, 2].map(index => {
    planted = crops(today.island.fields[index], index)
    (planted.count(prop => prop.is_thriving(gathered)), planted.size)
  })

  expect counts == [(10, 24), (0, 20), (10, 10)]
}
