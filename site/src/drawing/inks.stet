// The few inks that the plate is printed in.

pub data Ink { red: F64, green: F64, blue: F64, opacity: F64 = 1.0 }
Ink is vector

pub const paper = rgb(0xf0e4c4)
pub const black = rgb(0x33241a)
pub const sand = rgb(0xe8d3a0)
pub const pale_ochre = rgb(0xf0ce8c)
pub const deep_ochre = rgb(0xb67a3c)
pub const wet_mud = rgb(0x552e14)
pub const timber = rgb(0x4a2f1c)
pub const indigo = rgb(0x35507a)
pub const madder = rgb(0xb23f28)
pub const leaf = rgb(0x7b8a52)
pub const cotton = rgb(0xfaf3e0)

fn rgb(code: Int) -> Ink {
  Ink { red: F64(code / 65536), green: F64(code / 256 % 256), blue: F64(code % 256) }
}

pub fn Ink.mixed(self, other: Ink, share: F64) -> Ink { self + (other - self) * share }
pub fn Ink.thinned(self, opacity: F64) -> Ink { Ink { ..self, opacity: @opacity * opacity } }

pub fn Ink.css(self) -> Text {
  "rgb({@red.round()} {@green.round()} {@blue.round()} / {@opacity.round_to(2)})"
}
