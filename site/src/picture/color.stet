// Colors that can be blended, for reeds that age and skies that change.

pub data Color { red: F64, green: F64, blue: F64 }

pub const white = hex(0xffffff)
pub const black = hex(0x000000)

pub fn hex(code: Int) -> Color {
  Color { red: F64((code >> 16) & 255), green: F64((code >> 8) & 255), blue: F64(code & 255) }
}

pub fn Color.toward(self, other: Color, share: F64) -> Color {
  Color {
    red: @red + (other.red - @red) * share,
    green: @green + (other.green - @green) * share,
    blue: @blue + (other.blue - @blue) * share,
  }
}

pub fn Color.css(self, opacity: F64 = 1.0) -> Text {
  "rgb({@red.round()} {@green.round()} {@blue.round()} / {opacity.round_to(3)})"
}

expect hex(0xff8000).toward(black, 0.5).css(opacity: 0.25) == "rgb(128 64 0 / 0.25)"
