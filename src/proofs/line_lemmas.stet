// Where a text's lines are. Only claims use this.

pub spec fn is_line_start(text: [u8], at: Int) -> Bool {
  0 <= at < text.size and (at == 0 or text[at - 1] == '\n')
}

pub spec fn line_at(text: [u8], at: Int) -> [u8] {
  if 0 <= at <= text.size { text[at..at + text[at..].find_or_end('\n')] } else { [] }
}

pub proof fn each_line_has_a_start(text: [u8], from: Int) {
  require from == text.size or is_line_start(text, from)
  decreases text.size - from
  claim every line in text[from..].parts('\n') {
    line.size == 0
      or any at in 0..text.size { is_line_start(text, at) and line_at(text, at) == line }
  }

  end = from + text[from..].find_or_end('\n')
  if end < text.size { each_line_has_a_start(text, end + 1) }
}

pub proof fn longer_first_part(start: [u8], rest: [u8], separator: u8) {
  require not start.has(separator)

  first = rest[..rest.find_or_end(separator)]
  claim rest.parts(separator) == [first] + rest.parts(separator)[1..]
  claim (start + rest).parts(separator) == [start + first] + rest.parts(separator)[1..]
}
