import ./helpers { random_stretches, sample_island }

test "stretches are laid end to end, and the nest is on top of the first" {
  island = sample_island()
  expect island.ground_at(9999) == :meadow and island.ground_at(10000) == :lake
  expect island.nest == 2000 and island.elevation_at(island.nest) == 4000
  expect island.fields == [
    Field { name: "Pears", crop: :fruit(20), from: 20, to: 30 },
    Field { name: "Long Hay", crop: :hay, from: 30, to: 35 },
  ]
}

test "the ground slopes evenly up and down a crag" {
  island = sample_island()
  heights = [0, 500, 1000, 2500, 3999, 4000, 71999].map(place => island.elevation_at(place))
  expect heights == [0, 1000, 2000, 3000, 2, 0, 0]
}

test "a field's last strip is its own, and the next is its neighbor's" {
  island = sample_island()
  names = [19, 20, 29, 30, 34, 35].map(strip => island.field_at(strip)?.name else "-")
  expect names == ["-", "Pears", "Pears", "Long Hay", "Long Hay", "-"]
}

test "a crag of odd width has a level top, and one that ends the ring slopes down to its start" {
  island = Island(0, [meadow(69), crag(3, 3000)])
  heights = [69000, 70000, 70500, 71000, 71500, 0].map(place => island.elevation_at(place))
  expect heights == [0, 2000, 2000, 2000, 1000, 0]
}

test "on any island, each strip has the ground and the field of its own stretch" (seed: u16) {
  stretches = random_stretches(seed)
  island = Island(0, stretches)
  for strip, stretch in stretches.flat_map(each => List.filled(each.width, each)) {
    expect island.ground_at(strip * 1000) == stretch.ground
    expect island.field_at(strip).map(field => (field.name, field.crop)) == stretch.field
    expect island.elevation_at(strip * 1000 + 500) <= stretch.rise
  }
}
