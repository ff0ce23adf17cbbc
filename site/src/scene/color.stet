pub data Color { red: F64, green: F64, blue: F64 }
pub Color is vector

pub const white = hex(0xffffff)

pub fn hex(code: Int) -> Color {
  Color { red: F64(code >> 16), green: F64((code >> 8) & 0xff), blue: F64(code & 0xff) }
}

pub fn Color.mix(self, other: Color, share: F64) -> Color {
  self + (other - self) * share.clamp(0.0, 1.0)
}

pub fn Color.css(self, opacity: F64 = 1.0) -> Text {
  "rgb({@red.round()} {@green.round()} {@blue.round()} / {opacity.round_to(3)})"
}

// The color that's this share of the way through a run of evenly spaced colors.
pub fn along(colors: [Color], share: F64) -> Color {
  position = share.clamp(0.0, 1.0) * F64(colors.size - 1)
  before = position.floor().to_int_clamped(0, colors.size - 2)
  colors[before].mix(colors[before + 1], position - F64(before))
}

expect along([hex(0), hex(0x804020), white], 0.25).css() == "rgb(64 32 16 / 1)"
expect along([hex(0), hex(0x804020), white], 1.0) == white
