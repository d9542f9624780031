// Every length in this program is a whole number of eighths of an inch, so no sum is ever rounded.
import unicode

const fractions: List<Text> = ["", "⅛", "¼", "⅜", "½", "⅝", "¾", "⅞"]

// Writes a count of eighths as a quilter would, such as 12½ or ⅜.
pub fn mixed_number(eighths: Int) -> Text {
  require eighths >= 0

  (whole, part) = (eighths / 8, eighths % 8)
  if whole == 0 and part > 0 { fractions[part] } else { "{whole}{fractions[part]}" }
}

pub fn show(eighths: Int) -> Text { "{mixed_number(eighths)}\"" }

pub fn show_size(width: Int, height: Int) -> Text { "{show(width)} × {show(height)}" }

// Reads 12, 12½, 12 1/2, 12-1/2 or 12.5, with or without an inch mark. A length that falls between
// two eighths is refused, since rounding it would put a row out without anyone knowing.
pub fn parse(typed: Str) -> Int? {
  text = spell_out_fractions(without_unit(unicode.trim(typed)))
  match text.replace("-", " - ").words().list() {
    [number] => if number.has('/') { parse_fraction(number) } else { parse_decimal(number) }
    [whole, part] | [whole, "-", part] => (try parse_count(whole)) * 8 + (try parse_fraction(part))
    else => none
  }
}

// Why what's typed won't do as a length within these limits, or none if it will.
pub fn length_problem(typed: Str, least: Int, most: Int) -> Text? {
  length = parse(typed) else return "Give inches to the eighth, such as 12 3/8."
  if least <= length <= most { return none }
  "It has to be from {show(least)} to {show(most)}."
}

fn without_unit(text: Str) -> Str {
  for unit in ["\u{2033}", "\"", "”", "inches", "in"] {
    if text.strip_suffix(unit) is some(rest) { return rest }
  }

  text
}

fn spell_out_fractions(text: Str) -> Text {
  var spelled: Text = text
  for part in 1..8 { spelled = spelled.replace(fractions[part], " {part}/8") }
  spelled
}

// Only a fraction below one is read, so that 121/2, with its space forgotten, isn't taken as 60½.
fn parse_fraction(text: Str) -> Int? {
  (above, some(below)) = text.cut('/') else return none
  (numerator, denominator) = (try parse_count(above), try parse_count(below))
  if numerator >= denominator { return none }
  exact_eighths(numerator, denominator)
}

fn parse_decimal(text: Str) -> Int? {
  (whole, some(decimals)) = text.cut('.') else return (try parse_count(text)) * 8
  inches = if whole.is_empty() { 0 } else { try parse_count(whole) }
  inches * 8 + (try exact_eighths(try parse_count(decimals), Int(10).pow(decimals.size)))
}

fn exact_eighths(numerator: Int, denominator: Int) -> Int? {
  if numerator * 8 % denominator != 0 { return none }
  numerator * 8 / denominator
}

// Six digits are more than any quilt needs, and too few to overflow.
fn parse_count(text: Str) -> Int? {
  if text.size > 6 { return none }
  Int.of(try text.parse_digits(10))
}
