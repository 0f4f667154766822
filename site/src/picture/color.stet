// Red, green and blue, which are each 1 at full brightness. Light can be brighter than that.
pub data Color { red: F64, green: F64, blue: F64 }
pub Color is vector

pub const white = hex(0xffffff)

pub fn hex(code: u32) -> Color {
  Color { red: F64(code >> 16), green: F64((code >> 8) & 255), blue: F64(code & 255) } / 255.0
}

// The color that a surface has under a light.
pub fn Color.times(self, light: Color) -> Color {
  Color { red: @red * light.red, green: @green * light.green, blue: @blue * light.blue }
}

pub fn Color.mixed(self, other: Color, share: F64) -> Color { self + (other - self) * share }

pub fn Color.css(self, opacity: F64 = 1.0) -> Text {
  "rgb({byte(@red)} {byte(@green)} {byte(@blue)} / {opacity.to_fixed(3)})"
}

fn byte(channel: F64) -> Int { (channel * 255.0).round().to_int_clamped(0, 255) }

expect hex(0xff8000).css() == "rgb(255 128 0 / 1.000)"
expect (hex(0xff8000) * hex(0x808080) * 3.0).css(opacity: 0.5) == "rgb(255 193 0 / 0.500)"
