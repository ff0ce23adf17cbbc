test "clouds merge at the center of their weight, even across the ring's start" {
  heavy = Cloud { id: 1, place: 71000, water: 6, age: 5 }
  light = Cloud { id: 2, place: 1000, water: 2, age: 200 }
  expect merge(heavy, light) == Cloud { id: 1, place: 71500, water: 8, age: 200 }
  expect merge(light, heavy) == merge(heavy, light)
}

test "a cloud that grows by merging takes in the next one that it then reaches" {
  var clouds: List<Cloud> = [
    Cloud { id: 1, place: 13600, water: 2 },
    Cloud { id: 2, place: 9500, water: 14 },
    Cloud { id: 3, place: 40000, water: 2 },
  ]
  gather(edit clouds, Cloud { id: 4, place: 10000, water: 4 })
  expect clouds.map(cloud => (cloud.id, cloud.water)) == [(3, 2), (2, 20)]
}

test "ten units make a storm, and a storm stays one as it empties" {
  expect Cloud { id: 0, place: 0, water: 9 }.stage() == :fair
  expect Cloud { id: 0, place: 0, water: 10 }.stage() == :brewing
  expect Cloud { id: 0, place: 0, water: 1, storm_age: 700 }.stage() == :raining
}

test "a light cloud drifts faster than a heavy one, whichever way the wind blows" {
  (light, heavy) = (Cloud { id: 0, place: 0, water: 6 }, Cloud { id: 1, place: 0, water: 24 })
  expect (light.speed(12), heavy.speed(12)) == (11, 8)
  expect (light.speed(-12), heavy.speed(-12)) == (-11, -8)
}

test "a cloud grows wider and slower up to 24 units, and no further" {
  clouds = [1, 23, 24, 200].map(water => Cloud { id: 0, place: 0, water })
  expect clouds.map(cloud => cloud.radius()) == [1280, 3040, 3120, 3120]
  expect clouds.map(cloud => cloud.speed(40)) == [39, 27, 26, 26]
}

test "a beat feeds a cloud from up to 3,200 beyond its edge, even across the ring's start" {
  // This cloud's edge is at 520.
  (place, count) = each((3720, 1), (3721, 2))
  var clouds: List<Cloud> = [Cloud { id: 0, place: 71000, water: 4 }]
  feed(edit clouds, Cloud { id: 1, place, water: 2 })
  expect clouds.size == count
}

test "a beat on a cloud's very edge feeds it, and one just outside feeds the one that grew last" {
  (place, unfed, fed) = each((21640, (10, 15050), (10, 21272)), (21641, (8, 21641), (12, 15841)))
  var clouds: List<Cloud> = [
    Cloud { id: 0, place, water: 8 },
    Cloud { id: 1, place: 15050, water: 10 },
  ]
  feed(edit clouds, Cloud { id: 2, place: 19800, water: 2 })
  expect clouds.map(cloud => (cloud.water, Int(cloud.place))) == [unfed, fed]
}
