// The island stands in three dimensions. The ring has a radius of 1, and the valleys are at z = 0.
import math { tau }
import ../rules/island { Island }
import ../rules/ring

// How tall one of the rules' units of height is drawn.
pub const height_scale = 0.000062

pub data Spot { x: F64, y: F64, z: F64 }
pub Spot is vector

pub fn angle_of(place: F64) -> F64 { place * tau / F64(ring.length) }

pub fn polar(angle: F64, radius: F64, z: F64 = 0.0) -> Spot {
  Spot { x: radius * angle.sin(), y: radius * angle.cos(), z }
}

// The spot at a place and a height, both in the rules' units.
pub fn on_ring(place: F64, height: F64 = 0.0, radius: F64 = 1.0) -> Spot {
  polar(angle_of(place), radius, z: height * height_scale)
}

// The spot at a number of strips from the ring's start, which needn't be whole.
pub fn on_strip(strips: F64, radius: F64, z: F64 = 0.0) -> Spot {
  polar(angle_of(strips * F64(ring.strip_length)), radius, z: z)
}

pub fn ground_height(island: Island, place: F64) -> F64 {
  F64(island.elevation_at(ring.wrap(place.to_int_clamped())))
}

pub fn Spot.radius(self) -> F64 { @x.hypot(@y) }

// A number from 0 to 1 that looks random, and is always the same for the same arguments.
pub fn scatter(a: Int, b: Int = 0) -> F64 {
  ((F64(a) * 12.9898 + F64(b) * 78.233 + 1.7).sin() * 43758.5453).floor_mod(1.0)
}

// The share of a gap to close in this many seconds, so that easing looks the same at any frame
// rate.
pub fn easing(rate: F64, elapsed: F64) -> F64 { 1.0 - (-rate * elapsed).exp() }
