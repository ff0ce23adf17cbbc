// Each island can be flown for the nest, or for the eyrie that stands high above it. The eyrie is
// up in thin air, where only her own weather can lift her.
import ./ring

pub table Goal | title: Str {
  nest         | "For the nest"
  eyrie        | "For the eyrie"
}

pub const height = 7600
pub const thin_air = 6000

// The approach is this much of the end of her last circuit.
pub const approach_length = 6 * ring.strip_length
