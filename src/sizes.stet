// Sizes and addresses as they're typed and shown. They're never rounded, since a single byte can
// decide whether a request fits.
import ./layout { Amount }

table Unit | letter: u8 | bytes: Int {
  tebi     | 'T'        | 1 << 40
  gibi     | 'G'        | 1 << 30
  mebi     | 'M'        | 1 << 20
  kibi     | 'K'        | 1 << 10
  byte     | 'B'        | 1
}

// Reads a size such as 512, 1,500B or 4K.
pub fn parse(word: Str) -> Amount? {
  if word.parse_digits(10) is some(bytes) { return Amount.of(bytes) }
  last = try word.bytes.last()
  unit = Unit.all.first_where(each => each.letter.lower_ascii() == last.lower_ascii())
  digits = if unit is none { word } else { word[..word.size - 1] }
  count = try digits.replace(",", "").parse_digits(10)
  if digits.has(',') and Int(count).with_commas() != digits { return none }  // It may mean 1.5K.
  Amount.of(try Int(count).checked_mul(unit?.bytes else 1))
}

// Uses the largest unit that divides the number.
pub fn text(bytes: Size) -> Text {
  if bytes == 0 { return "0" }
  unit = Unit.all.first_where(each => bytes % each.bytes == 0) else panic("a byte divides anything")
  "{(bytes / unit.bytes).with_commas()}{Char(unit.letter)}"
}

// Gives "1 block" or "1,200 blocks".
pub fn count(number: Int, noun: Str) -> Text {
  "{number.with_commas()} {noun}{if number == 1 { "" } else { "s" }}"
}
