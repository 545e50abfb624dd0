fn find_in(spellings: Spellings, name: Str) -> u32? {
  spellings.find("{name}, and more that follows it", 0, name.size)
}

test "it finds names of every length as it grows, and only their exact bytes" {
  var spellings = Spellings()
  listed = List.filled_by(1200, n => "{"x".repeat(n % 20)}{n}")
  for at, name in listed { spellings.add(name, at + 1) }
  for at, name in listed {
    spellings.add(name, 9999)
    expect find_in(spellings, name) == u32(at + 1)
    expect find_in(spellings, "{name}\u{0}") is none and find_in(spellings, "X{name[1..]}") is none
  }

  expect find_in(spellings, "nothing") == 0 and find_in(spellings, "") is none
}
