// The bird, the clouds and the fields all lie on one ring around the island. The ring is cut into
// strips, and water is counted strip by strip.

pub const strip_count = 72
pub const strip_length = 1000
pub const length = strip_count * strip_length

pub type Place = Int where 0 <= it < length
pub type Strip = Int where 0 <= it < strip_count

// The place that's reached by going this far from the ring's start, in either direction.
pub fn wrap(distance: Int) -> Place { distance.floor_mod(length) }

pub fn strip_at(place: Place) -> Strip {
  claim result * strip_length <= place < (result + 1) * strip_length

  place / strip_length
}

// How far apart two places are, by the shorter way around.
pub spec fn between(a: Place, b: Place) -> Int { min((a - b).abs(), length - (a - b).abs()) }

// The shorter way from one place to another. It's positive in the direction that the bird flies.
pub fn offset(from: Place, to: Place) -> Int {
  claim result.abs() <= length / 2 and (from + result).floor_mod(length) == to
  claim result.abs() == between(from, to)

  ahead = wrap(to - from)
  if ahead > length / 2 { ahead - length } else { ahead }
}

test offset {
  1000, 4000 => 3000
  4000, 1000 => -3000
  71000, 500 => 1500
  500, 71000 => -1500
}
