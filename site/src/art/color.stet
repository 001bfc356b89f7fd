// Red, green and blue, each from 0 to 255.
pub data Color { red: F64 = 0.0, green: F64 = 0.0, blue: F64 = 0.0 }
pub Color is vector

// Light is warm and shadow is cool, which keeps mixed colors from going gray.
pub const light = hex(0xfff6e2)
pub const shadow = hex(0x160f24)

pub fn hex(code: Int) -> Color {
  Color { red: F64(code >> 16), green: F64((code >> 8) & 0xff), blue: F64(code & 0xff) }
}

pub fn Color.toward(self, other: Color, share: F64) -> Color { self + (other - self) * share }
pub fn Color.lighter(self, share: F64) -> Color { @toward(light, share) }
pub fn Color.darker(self, share: F64) -> Color { @toward(shadow, share) }
