// A fabric, as far as the page can draw it: one color and a kind of print.
import codec

pub table Print | label: Str {
  solid         | "Solid"
  dots          | "Dots"
  calico        | "Calico"
  ticking       | "Stripes"
  gingham       | "Gingham"
}

pub data Color { red: u8, green: u8, blue: u8 }
pub data Fabric { name: Text, color: Color, print: Print = :solid }

// Reads the form that a browser's color field uses, such as "#b5342b".
pub fn Color.from_hex(text: Str) -> Color? {
  [red, green, blue] = try codec.from_hex(try text.strip_prefix("#")) else return none
  Color { red, green, blue }
}

pub fn Color.hex(self) -> Text { "#{codec.hex([@red, @green, @blue])}" }

// A print is drawn in a dark ink on a light color, and in a light one otherwise.
pub fn Color.is_light(self) -> Bool { 3 * Int(@red) + 6 * Int(@green) + @blue > 1650 }

expect Color.from_hex("#b5342b") == Color { red: 181, green: 52, blue: 43 }
expect Color.from_hex("#b534") is none

test "a color reads back from its field" (color: Color) {
  expect Color.from_hex(color.hex()) == color
}
