import ./space { Spot }

// A position on the canvas, in CSS pixels.
pub data Point { x: F64, y: F64 }
pub Point is vector

// How the island is framed. Two shots can be blended, which is how the camera moves between them.
pub data Shot {
  // How far the camera looks down, in radians.
  pitch: F64,
  // One over the camera's distance. At 0 there's no perspective, as on a map.
  nearness: F64,
  // The ring's radius in pixels, and where its center is drawn.
  zoom: F64,
  x: F64,
  y: F64,
}

pub Shot is vector

pub type Camera {
  pub readonly shot: Shot,
  // The angle of the ring that's nearest to the camera.
  pub readonly turn: F64,
  pub readonly width: F64,
  pub readonly height: F64,
  turn_sin: F64,
  turn_cos: F64,
  pub readonly pitch_sin: F64,
  pub readonly pitch_cos: F64,
}

pub fn Camera.new(shot: Shot, turn: F64, width: F64, height: F64) -> Camera {
  (turn_sin, turn_cos) = (turn.sin(), turn.cos())
  (pitch_sin, pitch_cos) = (shot.pitch.sin(), shot.pitch.cos())
  Camera { shot, turn, width, height, turn_sin, turn_cos, pitch_sin, pitch_cos }
}

// How far a spot is toward the camera, along the ground. The ring runs from -1 to 1.
pub fn Camera.forwardness(self, spot: Spot) -> F64 { spot.x * @turn_sin + spot.y * @turn_cos }

// How many pixels long something of length 1 is at this spot.
pub fn Camera.scale_at(self, spot: Spot) -> F64 {
  depth = @forwardness(spot) * @pitch_cos + spot.z * @pitch_sin
  @shot.zoom / (1.0 - depth * @shot.nearness)
}

pub fn Camera.project(self, spot: Spot) -> Point {
  across = spot.x * @turn_cos - spot.y * @turn_sin
  up = spot.z * @pitch_cos - @forwardness(spot) * @pitch_sin
  scale = @scale_at(spot)
  Point { x: @shot.x + across * scale, y: @shot.y - up * scale }
}

test "from above, the place that the camera faces is at the bottom, and she flies to its right" {
  overhead = Shot { pitch: 90.0.to_radians(), nearness: 0.0, zoom: 100.0, x: 300.0, y: 200.0 }
  camera = Camera(overhead, space.angle_of(9000.0), 600.0, 400.0)
  seen = [9000.0, 27000.0].map(place => camera.project(space.on_ring(place, height: 5000.0)))
  expect seen.map(point => (point.x.round(), point.y.round())) == [(300.0, 300.0), (400.0, 200.0)]
}
