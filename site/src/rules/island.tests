import ./helpers { sample_island }

test "stretches are laid end to end, and the nest is on top of the first" {
  island = sample_island()
  expect island.ground_at(9999) == :meadow and island.ground_at(10000) == :lake
  expect island.nest == 2000 and island.elevation_at(island.nest) == 4000
  expect island.fields == [
    Field { name: "Pears", crop: :fruit(20), from: 20, to: 30 },
    Field { name: "Long Hay", crop: :hay, from: 30, to: 35 },
  ]
}

test "the ground slopes evenly up and down a crag" {
  island = sample_island()
  heights = [0, 500, 1000, 2500, 3999, 4000, 71999].map(place => island.elevation_at(place))
  expect heights == [0, 1000, 2000, 3000, 2, 0, 0]
}

test "a field's last strip is its own, and the next is its neighbor's" {
  island = sample_island()
  names = [19, 20, 29, 30, 34, 35].map(strip => island.field_at(strip)?.name else "-")
  expect names == ["-", "Pears", "Pears", "Long Hay", "Long Hay", "-"]
}
