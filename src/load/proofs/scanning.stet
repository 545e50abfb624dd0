// Why what the scanner finds is what the grammar says.
part of scanning

spec fn has_keyword(text: [u8], kind: Kind, size: Int) -> Bool {
  (size == 5 and kind == :dish(:main) and "main ".is_prefix_of(text))
    or (size == 5 and kind == :dish(:side) and "side ".is_prefix_of(text))
    or (size == 6 and kind == :sauce and "sauce ".is_prefix_of(text))
}

proof fn low_bits_are_clear(bits: u64, last: Int) {
  require 0 <= last < 64, bits & ((u64(1) << last) | ((u64(1) << last) - 1)) == 0
  claim every at in 0..64 { at > last or not has_bit(bits, at) }
}

spec fn is_separator(text: [u8], at: Int) -> Bool {
  text.get(at) == ','
    or (text.get(at) == ' '
      and text.get(at + 1) == 'o'
      and text.get(at + 2) == 'r'
      and text.get(at + 3) == ' ')
}

spec fn is_end(text: [u8], at: Int) -> Bool { text.get(at) == '\n' or is_separator(text, at) }

spec fn are_ends(text: [u8], from: Int, to: Int, ends: [u32]) -> Bool {
  (every later in 0..ends.size {
    every earlier in 0..later { ends[earlier] < ends[later] }
  })
    and (every end in ends { from <= end < to and is_end(text, end) })
    and every at in from..to {
      if is_end(text, at) {
        any end in ends { end == at }
      }
    }
}

spec fn are_line_ends(text: [u8], from: Int, ends: [u32]) -> Bool {
  last = ends.last() else return false
  are_ends(text, from, last + 1, ends)
    and text.get(last) == '\n'
    and every at in from..last { text.get(at) != '\n' }
}

spec fn cleared(bits: u64, count: Int) -> u64 {
  if count <= 0 { bits } else { cleared(bits, count - 1) & (cleared(bits, count - 1) -% 1) }
}

proof fn clearing_finds_members(bits: u64, end: Size) {
  require end <= 64

  members = groups.members_below(bits, end)
  claim cleared(bits, members.size) == bits & ~groups.first(end)
  claim every nth, member in members {
    cleared(bits, nth) != 0 and cleared(bits, nth).trailing_zeros() == member
  }

  if end > 0 { clearing_finds_members(bits, end - 1) }
}

spec fn are_written(
  before: [u32; 256],
  after: [u32; 256],
  count: Int,
  written: Int,
  at: Int,
  bits: u64,
) -> Bool {
  0 <= count <= written and (written == count or written <= 256) and every nth, end in after {
    if nth < count {
      end == before[nth]
    } else {
      nth >= written or end == at + cleared(bits, nth - count).trailing_zeros()
    }
  }
}

spec fn are_added(before: [u32], after: [u32], at: Int, lanes: [Size]) -> Bool {
  before.is_prefix_of(after)
    and after.size == before.size + lanes.size
    and every nth in before.size..after.size { after[nth] == at + lanes[nth - before.size] }
}

proof fn one_more_block(
  text: [u8],
  from: Int,
  at: Int,
  size: Int,
  found: u64,
  before: [u32],
  after: [u32],
) {
  require from <= at,
    1 <= size <= 64,
    are_ends(text, from, at, before),
    are_added(before, after, at, groups.members_below(found, 64))
  require every lane in 0..64 {
    has_bit(found, lane) == (lane < size and is_end(text, at + lane))
  }

  claim are_ends(text, from, at + size, after)
}

// Where the text of the nth option starts.
spec fn start_of(text: [u8], from: Int, ends: [u32], nth: Int) -> Int {
  end = ends.get(nth - 1) else return from
  end + if text.get(end) == ' ' { 3 } else { 1 }
}

spec fn start_of_name(text: [u8], from: Int, ends: [u32], nth: Int) -> Int {
  start = start_of(text, from, ends, nth)
  start + Int(text.get(start) == ' ')
}

spec fn are_looked_up(
  text: [u8],
  from: Int,
  ends: [u32],
  spellings: Spellings,
  found: [Option],
  count: Int,
) -> Bool {
  count <= ends.size and found.size == ends.size and every nth in 0..count {
    (start, end) = (start_of_name(text, from, ends, nth), Int(ends[nth]))
    0 <= start < end < text.size
      and found[nth].is_last() == (text[end] != ' ')
      and (text[start..end].has(',') or spellings.has(text[start..end], found[nth].food()))
  }
}

// True if the body is known names with a separator after each but the last, which ends the line.
spec fn is_body(
  text: [u8],
  from: Int,
  line_end: Int,
  ends: [u32],
  spellings: Spellings,
  found: [Option],
) -> Bool {
  from >= 0
    and ends.size > 0
    and found.size == ends.size
    and text.get(line_end) == '\n'
    and every nth in 0..ends.size {
      (start, end) = (start_of_name(text, from, ends, nth), Int(ends[nth]))
      0 <= start < end <= line_end
        and found[nth].is_last() == (text[end] != ' ')
        and spellings.has(text[start..end], found[nth].food())
        and if nth < ends.size - 1 {
          is_separator(text, end)
        } else {
          end == line_end or (end == line_end - 1 and text[end] == '\r')
        }
    }
}

proof fn gaps_have_no_commas(
  text: [u8],
  from: Int,
  exact: [u32],
  ends: [u32],
  spellings: Spellings,
  found: [Option],
) {
  require are_line_ends(text, from, exact),
    are_looked_up(text, from, ends, spellings, found, ends.size)

  last = exact.size - 1

  require ends.size == exact.size, every nth in 0..last { ends[nth] == exact[nth] }
  require ends[last] == exact[last] - Int(text.get(exact[last] - 1) == '\r')

  claim is_body(text, from, exact[last], ends, spellings, found)

  prove every nth in 0..ends.size {
    not text[start_of_name(text, from, ends, nth)..ends[nth]].has(',')
  }
}

spec fn is_padding(text: [u8]) -> Bool { text == "" or text == " " or text == "\r" }

proof fn padded_name(lead: [u8], name: [u8], trail: [u8]) {
  require is_padding(lead), is_name(name), is_padding(trail)

  padded = lead + name + trail
  claim padded.trim() == name and not padded.has(',') and first_or(padded, 0) is none
}

proof fn last_option(lead: [u8], name: [u8], trail: [u8]) {
  require is_padding(lead), is_name(name), is_padding(trail)
  claim words_in(lead + name + trail) == [Word { key: names.key(name), is_last: true }]

  padded_name(lead, name, trail)
}

proof fn option_and_comma(lead: [u8], name: [u8], rest: [u8]) {
  require is_padding(lead), is_name(name)
  claim words_in(lead + name + "," + rest)
    == [Word { key: names.key(name), is_last: true }] + words_in(rest)

  last_option(lead, name, "")
}

proof fn option_and_or(lead: [u8], name: [u8], rest: [u8]) {
  require is_padding(lead), is_name(name), rest.first() == ' '
  claim words_in(lead + name + " or" + rest)
    == [Word { key: names.key(name), is_last: false }] + words_in(rest)

  padded = lead + name + " "
  others = rest[..rest.find_or_end(',')]
  slot = padded + "or" + others
  line_lemmas.longer_first_part(padded + "or", rest, ',')
  prove every at in 0..padded.size { not is_or_at(slot, at) } by { prove not is_or_at(padded, at) }
  prove first_or(slot, 0) == padded.size
    and slot[..padded.size] == padded
    and slot[padded.size + 2..] == others
  prove grammar.options_in(slot) == [name] + grammar.options_in(others)
  prove grammar.slot_of(grammar.options_in(slot))
    == [Word { key: names.key(name), is_last: false }] + grammar.slot_of(grammar.options_in(others))
}

proof fn body_has_the_words(
  text: [u8],
  from: Int,
  line_end: Int,
  ends: [u32],
  spellings: Spellings,
  found: [Option],
  foods: Foods,
  nth: Int,
) {
  require 0 <= nth,
    is_body(text, from, line_end, ends, spellings, found),
    spellings.are_of(foods),
    nth < ends.size
  decreases ends.size - nth

  start = start_of(text, from, ends, nth)
  claim 0 <= start <= line_end and words_in(text[start..line_end]) == foods.words(found[nth..])

  (first, end) = (start_of_name(text, from, ends, nth), Int(ends[nth]))
  (lead, name) = (text[start..first], text[first..end])
  prove is_padding(lead) and is_name(name) and names.key(name) == foods.key(found[nth].food())
  prove foods.words(found[nth..])
    == [Word { key: names.key(name), is_last: text[end] != ' ' }] + foods.words(found[nth + 1..])
  if nth == ends.size - 1 {
    last_option(lead, name, text[end..line_end])
    return
  }

  body_has_the_words(text, from, line_end, ends, spellings, found, foods, nth + 1)
  if text[end] == ',' {
    option_and_comma(lead, name, text[end + 1..line_end])
  } else {
    option_and_or(lead, name, text[end + 3..line_end])
  }
}

// So the scanner never takes a line with amounts.
proof fn body_has_no_semicolon(
  text: [u8],
  from: Int,
  line_end: Int,
  ends: [u32],
  spellings: Spellings,
  found: [Option],
  nth: Int,
) {
  require 0 <= nth < ends.size, is_body(text, from, line_end, ends, spellings, found)
  decreases ends.size - nth
  claim every at in start_of(text, from, ends, nth)..line_end { text.get(at) != ';' }

  if nth < ends.size - 1 {
    body_has_no_semicolon(text, from, line_end, ends, spellings, found, nth + 1)
  }
}

proof fn head_is_read(line: [u8], kind: Kind, start: Int, colon: Int) {
  require has_keyword(line, kind, start),
    start <= colon < line.size,
    is_name(line[start..colon]),
    line[colon] == ':',
    not line[colon + 1..].has(';')
  claim grammar.declares_just(line, Entry {
    kind,
    name: line[start..colon],
    words: words_in(line[colon + 1..]),
  })

  head = line[..colon]
  prove every at in start..colon { line[start..colon][at - start] != ':' }
  prove line.find(':') == colon and head.trim() == head and head.find(' ') == start - 1
  prove grammar.keyword_in(line) == line[..start - 1]
    and grammar.name_in(line) == line[start..colon]
}

proof fn line_is_scanned(
  text: [u8],
  start: Int,
  colon: Int,
  line_end: Int,
  ends: [u32],
  spellings: Spellings,
  kind: Kind,
  found: [Option],
) {
  require has_keyword(text, kind, start),
    start <= colon < line_end < text.size,
    is_name(text[start..colon]),
    text[colon] == ':'
  require is_body(text, colon + 1, line_end, ends, spellings, found)
  claim is_scanned(text[..line_end], spellings, kind, text[start..colon], found)

  body_has_no_semicolon(text, colon + 1, line_end, ends, spellings, found, 0)
  head_is_read(text[..line_end], kind, start, colon)
  prove every foods: Foods {
    if spellings.are_of(foods) {
      foods.has_all(found) and words_in(text[colon + 1..line_end]) == foods.words(found)
    }
  } by {
    body_has_the_words(text, colon + 1, line_end, ends, spellings, found, foods, 0)
  }
}
