// Reads the usual kind of recipe line, 64 bytes at a time: it's spaced in the ordinary way, and all
// its ingredients have been seen before. Any other line, and so any mistake, is left to `syntax`.
import masks
import ../core/amounts
import ../core/groups
import ../core/kitchen { Foods, Kind, Option, nothing }
import ../core/names
import ./spellings { Spellings }
import ./syntax
import ../proofs/line_lemmas
import ../rules/grammar { Entry, Word, first_or, is_name, is_or_at, words_in }

part proofs/scanning

const block_size = 64

// A block is read with a few bytes after it, and a name as 16 bytes.
const margin = block_size + 20

// A longer line is left to the parser.
const max_options = 192

// `ends` has where each of the line's options ends.
pub type Scanner { ends: [u32; 256], found: [Option; 256] }

// `size` is the length of the line, with its ending.
pub data Recipe { kind: Kind, name: Str, option_count: Size, size: Size }

pub fn Scanner.new() -> Scanner { Scanner { ends: [0; 256], found: [Option(0, false); 256] } }

pub inline fn Scanner.options_of(self, recipe: Recipe) -> [Option] { @found[..recipe.option_count] }

// True if the line declares just this recipe, for any foods that the spellings are of.
pub spec fn is_scanned(
  line: [u8],
  spellings: Spellings,
  kind: Kind,
  name: [u8],
  options: [Option],
) -> Bool {
  opaque
  every foods: Foods {
    if spellings.are_of(foods) {
      foods.has_all(options)
        and grammar.declares_just(line, Entry { kind, name, words: foods.words(options) })
    }
  }
}

// Reads the line at the start of `text`. It may look a little past that, and returns none if
// there's too little there.
pub simd fn Scanner.scan(edit self, text: [u8], spellings: Spellings) -> Recipe? {
  from text
  claim if result is some(recipe) {
    text.find('\n') == recipe.size - 1
      and recipe.option_count <= 256
      and is_scanned(
        text[..recipe.size - 1],
        spellings,
        recipe.kind,
        recipe.name,
        @options_of(recipe),
      )
  }

  if text.size < margin + 6 { return none }
  (kind, name_start) = try keyword(text)
  name = try name_at(text[name_start..])
  colon = name_start + name.size
  count = try @find_ends(text, colon + 1)

  spec found_ends = @ends[..count]
  line_end = Int(@ends[count - 1])
  @ends[count - 1] -= u32(Int(text[line_end - 1] == '\r'))
  if not look_up(text, colon + 1, @ends[..count], spellings, edit @found[..count]) { return none }
  if not @uses_nothing_rightly(count) { return none }
  proof {
    gaps_have_no_commas(text, colon + 1, found_ends, @ends[..count], spellings, @found[..count])
    line_is_scanned(
      text,
      name_start,
      colon,
      line_end,
      @ends[..count],
      spellings,
      kind,
      @found[..count],
    )
  }

  Recipe { kind, name, option_count: count, size: line_end + 1 }
}

inline fn keyword(text: [u8]) -> (Kind, Size)? {
  claim if result is some((kind, size)) { has_keyword(text, kind, size) }

  if text.starts_with("main ") { return (:dish(:main), 5) }
  if text.starts_with("side ") { return (:dish(:side), 5) }
  if text.starts_with("sauce ") { return (:sauce, 6) }
  none
}

inline fn bits_where(text: [u8], test: fn(u8) -> Bool) -> u64 {
  require text.size >= block_size
  claim every at in 0..block_size { has_bit(result, at) == test(text[at]) }

  masks.bitmask_x64(lane => test(text[lane]))
}

// Returns what comes before the colon, if it's a valid name as it stands.
inline fn name_at(text: [u8]) -> Str? {
  require text.size >= block_size
  claim if result is some(name) {
    is_name(name) and name.is_prefix_of(text) and text.get(name.size) == ':'
  }

  size = bits_where(text, byte => byte == ':').trailing_zeros()
  if size == 0 or size == block_size { return none }

  name = try text[..size].utf8()
  is_usual = is_plain_name(text, size)
    and not name.equals_no_case_ascii("nothing")
    and not (text[0].is_digit() and amounts.cut(name) is not none)
  if is_usual or syntax.is_food_name(name) { name } else { none }
}

// True if the first `size` bytes are ASCII words with single spaces, and no punctuation or "or".
inline fn is_plain_name(text: [u8], size: Int) -> Bool {
  require text.size >= block_size, 0 < size < block_size
  claim if result and not text[..size].has(':') { is_name(text[..size]) }

  colon = u64(1) << size
  breaks = bits_where(text, byte => byte == ' ') | colon
  word_starts = (breaks <<% 1) | 1
  ors = bits_where(text, byte => byte | 0x20 == 'o')
    & (bits_where(text, byte => byte | 0x20 == 'r') >> 1)
  odd_bytes = bits_where(
    text,
    byte => (byte -% ' ' > '~' - ' ') | (byte == ',') | (byte == ';') | (byte == '#'),
  )
  faults = (word_starts & breaks) | (word_starts & ors & (breaks >> 2)) | odd_bytes
  is_plain = faults & (colon | (colon - 1)) == 0
  proof if is_plain {
    low_bits_are_clear(faults, size)
    prove every at in 0..size {
      not has_bit(odd_bytes, at) and text[at] >= ' ' and text[at] != ','
    }

    prove not has_bit(faults, 0) and not has_bit(faults, size)
    prove every at in 0..size { not is_or_at(text[..size], at) } by {
      prove not has_bit(faults, at) and has_bit(word_starts, at)
      prove has_bit(ors, at) and has_bit(breaks, at + 2)
    }
  }

  is_plain
}

// Finds each comma and " or " up to the end of the line, and that end, and returns how many it
// found.
inline fn Scanner.find_ends(edit self, text: [u8], from: Size) -> Size? {
  claim if result is some(count) {
    1 <= count <= 256 and are_line_ends(text, from, @ends[..count])
  }

  var count = 0, at = from
  while at <= text.size - margin and count <= max_options and at <= 1 << 30 {
    invariant every done in from..at { text.get(done) != '\n' }

    block = text[at..][..margin]
    text.prefetch(at + 512)  // The bytes may be in another core's cache.
    newlines = bits_where(block, byte => byte == '\n')
    found = (separators(block) | newlines) & (newlines ^ (newlines -% 1))
    spec size = min(newlines.trailing_zeros() + 1, block_size)
    prove newlines ^ (newlines -% 1) == groups.first(size)
    prove every lane in 0..block_size {
      has_bit(found, lane) == (lane < size and is_end(text, at + lane))
    }

    prove every done in at..at + newlines.trailing_zeros() {
      not has_bit(newlines, done - at) and text[done] != '\n'
    }

    spec earlier = @ends[..count]
    count = write_positions(found, at, edit @ends, count)
    proof one_more_block(text, from, at, size, found, earlier, @ends[..count])
    if newlines != 0 { return count }

    at += block_size
  }

  none
}

inline fn separators(block: [u8]) -> u64 {
  require block.size >= margin
  claim every at in 0..block_size { has_bit(result, at) == is_separator(block, at) }

  ors = bits_where(block, byte => byte == ' ')
    & bits_where(block[1..], byte => byte == 'o')
    & bits_where(block[2..], byte => byte == 'r')
    & bits_where(block[3..], byte => byte == ' ')
  bits_where(block, byte => byte == ',') | ors
}

// Writes `at` plus the position of each bit, after the first `count` ends, and returns the new
// count. How many there are is hard to predict, so eight are written at a time, needed or not.
inline fn write_positions(bits: u64, at: Int, edit ends: [u32; 256], count: Int) -> Int {
  require count >= 0
  claim count <= result <= 256
    and are_added((old ends)[..count], ends[..result], at, groups.members_below(bits, 64))

  spec given = ends
  var left = bits, written = count
  loop {
    invariant left == cleared(bits, written - count)
      and are_written(given, ends, count, written, at, bits)

    for nth in 0..8 {
      invariant left == cleared(bits, written + nth - count)
        and are_written(given, ends, count, written + nth, at, bits)

      ends[written + nth] = u32(at + left.trailing_zeros())
      left &= left -% 1
    }

    if left == 0 { break }
    written += 8
  }

  proof clearing_finds_members(bits, 64)
  proof groups.members_are_bits(bits, 64)
  count + bits.count_ones()
}

// Returns false if a name isn't known.
simd fn look_up(
  text: [u8],
  from: Size,
  ends: [u32],
  spellings: Spellings,
  edit found: [Option],
) -> Bool {
  require found.size == ends.size
  claim if result { are_looked_up(text, from, ends, spellings, found, ends.size) }

  var start = from
  for nth, end in ends {
    invariant start == start_of(text, from, ends, nth)
      and are_looked_up(text, from, ends, spellings, found, nth)

    food = spellings.find(text, start + Int(text[start] == ' '), end) else return false
    is_last = text[end] != ' '
    found[nth] = Option(food, is_last)
    start = Int(end) + 3 - 2 * Int(is_last)
  }

  true
}

// `nothing` can only end a slot that has another option, and some slot has to be without it.
inline fn Scanner.uses_nothing_rightly(self, count: Size) -> Bool {
  var faults: u32 = 0, required: u32 = 0, after_last: u32 = 1
  for start in 0..count by 16 {
    row = @found[start..][..16]
    in_line = u32(groups.first(min(count - start, 16)))
    lasts = u32(masks.bitmask_x16(lane => row[lane].is_last())) & in_line
    nothings = u32(masks.bitmask_x16(lane => row[lane].food() == nothing)) & in_line
    faults |= nothings & (~lasts | (lasts << 1) | after_last)
    required |= lasts & ~nothings
    after_last = lasts >> 15
  }

  faults == 0 and required != 0
}
