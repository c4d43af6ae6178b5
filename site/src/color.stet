// Each channel runs from 0 to 255.
pub data Color { red: F64, green: F64, blue: F64 }
pub Color is vector

pub fn rgb(red: F64, green: F64, blue: F64) -> Color { Color { red, green, blue } }

pub fn Color.toward(self, other: Color, share: F64) -> Color { self + (other - self) * share }

pub fn Color.css(self, alpha: F64 = 1.0) -> Text {
  "rgb({@red.round()} {@green.round()} {@blue.round()} / {alpha.to_fixed(3)})"
}

// Writes an opaque pixel into an image that has four bytes for each.
pub fn Color.put(self, edit pixels: [u8], pixel: Int) {
  pixels[pixel * 4] = u8(@red.to_int_clamped(0, 255))
  pixels[pixel * 4 + 1] = u8(@green.to_int_clamped(0, 255))
  pixels[pixel * 4 + 2] = u8(@blue.to_int_clamped(0, 255))
  pixels[pixel * 4 + 3] = 255
}
