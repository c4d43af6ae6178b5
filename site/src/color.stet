// Each channel runs from 0 to 255.
pub data Color { red: F64, green: F64, blue: F64 }
pub Color is vector

pub fn rgb(red: F64, green: F64, blue: F64) -> Color { Color { red, green, blue } }

pub fn Color.toward(self, other: Color, share: F64) -> Color { self + (other - self) * share }

pub fn Color.css(self, alpha: F64 = 1.0) -> Text {
  "rgb({@red.round()} {@green.round()} {@blue.round()} / {alpha.to_fixed(3)})"
}

// Red is in the lowest byte, then green and blue, as a canvas has them.
pub type Pixel = u32

pub const opaque: Pixel = 0xff00_0000

pub fn Color.pixel(self) -> Pixel {
  channel(@red) | (channel(@green) << 8) | (channel(@blue) << 16)
}

fn channel(value: F64) -> u32 { u32(value.to_int_clamped(0, 255)) }

// `share` is out of 256. Red and blue have a spare byte between them, so one sum blends them both.
pub fn blend(from: Pixel, to: Pixel, share: u32) -> Pixel {
  rest = 256 -% share
  red_and_blue = ((from & 0xff00ff) *% rest) +% ((to & 0xff00ff) *% share)
  green = ((from & 0xff00) *% rest) +% ((to & 0xff00) *% share)
  ((red_and_blue >> 8) & 0xff00ff) | ((green >> 8) & 0xff00)
}

// `light` is 256 to leave the pixel as it is.
pub fn shaded(pixel: Pixel, light: u32) -> Pixel {
  red = min(((pixel & 0xff) *% light) >> 8, 255)
  green = min((((pixel >> 8) & 0xff) *% light) >> 8, 255)
  blue = min((((pixel >> 16) & 0xff) *% light) >> 8, 255)
  red | (green << 8) | (blue << 16)
}
