// Amounts of food, as they're written in a file and as they're printed.
import ../rules/grammar

pub table Measure | unit: Str  | manner: Str {
  weight          | "g"        | "by weight"
  volume          | "ml"       | "by volume"
  count           | "each"     | "as each"
  portions        | "portions" | "in portions"
}

// Amounts are counted in thousandths of their printed unit, so they add up exactly.
const one = 1000

pub type Quantity = Int where 0 <= it <= 1_000_000 * one

pub const limit = "1,000,000 g, ml, each or portions"

pub data Amount { quantity: Quantity, measure: Measure }

type Number = Decimal(3)

pub fn Amount.text(self) -> Text {
  unit = if @measure == :portions and @quantity == one { "portion" } else { @measure.unit }
  "{Number.units(@quantity).text().without_trailing_zeros()} {unit}"
}

pub fn portions(count: Int) -> Quantity { count * one }

// Scales an amount from what its recipe makes to another size, and rounds it up. Returns none if
// that's over the limit.
pub fn scaled(written: Quantity, makes: Quantity, size: Quantity) -> Quantity? {
  require makes > 0

  // It's the least tenth, or from 10 on the least whole number, that's no less than the exact
  // amount.
  claim if result is some(rounded) {
    rounded * makes >= written * size
      and if rounded <= 10_000 {
        rounded % 100 == 0 and (rounded - 100) * makes < written * size
      } else {
        rounded % 1000 == 0 and (rounded - 1000) * makes < written * size
      }
  }

  claim (result is none) == (written * size > 1_000_000_000 * makes)

  thousandths = (written * size).ceil_div(makes)
  Quantity.of(
    if thousandths < 10 * one { thousandths.round_up(one / 10) } else { thousandths.round_up(one) }
  )
}

// A text that begins with an amount. `amount` is none if that's over the limit.
pub data Cut { amount: Amount?, rest: Str }

// Returns none unless the text begins with an amount.
pub fn cut(text: Str) -> Cut? {
  claim if result is some(found) { found.rest == grammar.without_amount(text) }

  (first, after_first) = text.cut(' ')
  size = first.bytes.find_where(byte => byte is not '0'..='9' | '.') else first.size
  if not is_number(first[..size]) { return none }

  (word, rest) = if size < first.size {
    (first[size..], after_first)
  } else {
    (try after_first).cut(' ')
  }

  (measure, factor) = try unit_named(word.lower_ascii())
  amount = quantity_of(first[..size], factor).map(quantity => Amount { quantity, measure })
  Cut { amount, rest: rest else "" }
}

fn is_number(text: Str) -> Bool {
  (whole, some(decimals)) = text.cut('.') else return are_digits(text)
  are_digits(whole) and are_digits(decimals) and decimals.size <= 3
}

fn are_digits(text: [u8]) -> Bool { text.size > 0 and text.all(byte => byte.is_digit()) }

// Returns a unit's measure, and how many of that measure's printed unit it is.
table unit_named(word: Str) -> (Measure, Int)? {
  "g"                     => (:weight, 1)
  "kg"                    => (:weight, 1000)
  "ml"                    => (:volume, 1)
  "l"                     => (:volume, 1000)
  "each"                  => (:count, 1)
  "portion" or "portions" => (:portions, 1)
  else                    => none
}

fn quantity_of(number: Str, factor: Int) -> Quantity? {
  read = try Number.read(number)
  Quantity.of(try read.units.checked_mul(factor))
}
