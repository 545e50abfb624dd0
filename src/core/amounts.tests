fn reading(text: Str) -> Text {
  found = cut(text) else return "no amount"
  "{found.amount?.text() else "too much"}|{found.rest}"
}

test "an amount is read in any unit, and printed with no needless decimals" {
  for (written, printed) in [
    ("60 g", "60 g"),
    ("120g", "120 g"),
    ("0.4 kg", "400 g"),
    ("1.001KG", "1001 g"),
    ("0.250 mL", "0.25 ml"),
    ("10.0 L", "10000 ml"),
    ("0.001 Each", "0.001 each"),
    ("0 g", "0 g"),
    ("1 portions", "1 portion"),
    ("1.5 portion", "1.5 portions"),
    ("000000000000000000000007 g", "7 g"),
    ("1000 kg", "1000000 g"),
    ("1000.001 kg", "too much"),
    ("1000000.001 each", "too much"),
    ("9000000000000000 l", "too much"),
    ("99999999999999999999999 g", "too much"),
  ] {
    expect reading(written) == "{printed}|"
    expect reading("{written} 7 grain bread") == "{printed}|7 grain bread"
  }
}

test "a malformed number or an unknown unit isn't an amount" {
  number = each("", ".", ".5", "5.", "1.2345", "1.2.3", "-1", "+1", "1e3", "1/2", "½")
  expect cut("{number}{each("", " ")}g rice") is none
  expect cut(each("", "7", "7 grain bread", "7grain", "2 lemons", "5 g. salt", "5é")) is none
}

test "what's printed is read back as the same amount" (amount: Amount) {
  expect cut(amount.text()) == Cut { amount, rest: "" }
}

test "a scaled amount is rounded up, to a tenth if it's under 10" {
  for (written, rounded) in [
    (1, 100),
    (300, 100),
    (301, 200),
    (29_700, 9900),
    (29_701, 10_000),
    (30_000, 10_000),
    (30_001, 11_000),
  ] {
    expect scaled(written, makes: 3000, size: 1000) == rounded
  }
}
