// `unit` is the one that's printed. A number that's too long to read counts as the largest.
pub data Amount { thousandths: Int, unit: Text }

const units: List<(Text, Text, Int)> = [
  ("g", "g", 1),
  ("kg", "g", 1000),
  ("ml", "ml", 1),
  ("l", "ml", 1000),
  ("each", "each", 1),
  ("portion", "portions", 1),
  ("portions", "portions", 1),
]

// Returns the amount that the text begins with, if any, and the words after it.
pub fn cut(text: Str) -> (Amount, Text)? {
  size = text.skip(0, ascii_set("0123456789."))
  (whole, after_point) = text[..size].cut('.')
  decimals = after_point else "0"
  if whole.is_empty() or decimals.has('.') or not (1 <= decimals.size <= 3) { return none }

  number = "{whole}{decimals.pad_end(3, '0')}".to_int()
  (word, rest) = text[size..].trim_prefix(" ").cut(' ')
  (_, unit, factor) = try units.first_where(known => known.0 == word.lower_ascii())
  (Amount { thousandths: number?.checked_mul(factor) else Int.max_value(), unit }, rest else "")
}
