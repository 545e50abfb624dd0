// Reads the usual kind of recipe line, 64 bytes at a time: it's spaced in the ordinary way, and all
// its ingredients have been seen before. Any other line, and so any mistake, is left to `syntax`.
import masks
import ./groups
import ./kitchen { Kind, Option, nothing }
import ./spellings { Spellings }
import ./syntax

const block_size = 64

// A block is read with a few bytes after it, and a name as 16 bytes.
const margin = block_size + 20

// A longer line is left to the parser.
const max_options = 192

// `ends` has where each of the line's options ends.
pub type Scanner { ends: [u32; 256], found: [Option; 256] }

// `size` is the length of the line, with its ending.
pub data Recipe { kind: Kind, name: Str, option_count: Size, size: Size }

pub fn Scanner.new() -> Scanner { Scanner { ends: [0; 256], found: [Option(0, false); 256] } }

pub inline fn Scanner.options_of(self, recipe: Recipe) -> [Option] { @found[..recipe.option_count] }

// Reads the line at the start of `text`. It may look a little past that, and returns none if
// there's too little there.
pub simd fn Scanner.scan(edit self, text: [u8], spellings: Spellings) -> Recipe? {
  from text

  if text.size < margin + 6 { return none }
  (kind, name_start) = try keyword(text)
  name = try name_at(text[name_start..])
  colon = name_start + name.size
  count = try @find_ends(text, colon + 1)

  line_end = Int(@ends[count - 1])
  @ends[count - 1] -= u32(Int(text[line_end - 1] == '\r'))
  if not look_up(text, colon + 1, @ends[..count], spellings, edit @found[..count]) { return none }
  if not @uses_nothing_rightly(count) { return none }
  Recipe { kind, name, option_count: count, size: line_end + 1 }
}

inline fn keyword(text: [u8]) -> (Kind, Size)? {
  if text.starts_with("main ") { return (:dish(:main), 5) }
  if text.starts_with("side ") { return (:dish(:side), 5) }
  if text.starts_with("sauce ") { return (:sauce, 6) }
  none
}

inline fn bits_where(text: [u8], test: fn(u8) -> Bool) -> u64 {
  require text.size >= block_size

  masks.bitmask_x64(lane => test(text[lane]))
}

// Returns what comes before the colon, if it's a valid name as it stands.
inline fn name_at(text: [u8]) -> Str? {
  require text.size >= block_size

  size = bits_where(text, byte => byte == ':').trailing_zeros()
  if size == 0 or size == block_size { return none }

  colon = u64(1) << size
  breaks = bits_where(text, byte => byte == ' ') | colon
  word_starts = (breaks <<% 1) | 1
  ors = bits_where(text, byte => byte | 0x20 == 'o')
    & (bits_where(text, byte => byte | 0x20 == 'r') >> 1)
  odd_bytes = bits_where(
    text,
    byte => (byte -% ' ' > '~' - ' ') | (byte == ',') | (byte == ';') | (byte == '#'),
  )
  faults = (word_starts & breaks) | (word_starts & ors & (breaks >> 2)) | odd_bytes
  name = try text[..size].utf8()
  is_usual = faults & (colon | (colon - 1)) == 0 and not name.equals_no_case_ascii("nothing")
  if is_usual or syntax.is_food_name(name) { name } else { none }
}

// Finds each comma and " or " up to the end of the line, and that end, and returns how many it
// found.
inline fn Scanner.find_ends(edit self, text: [u8], from: Size) -> Size? {
  var count = 0, at = from
  while at <= text.size - margin and count <= max_options and at <= 1 << 30 {
    block = text[at..][..margin]
    text.prefetch(at + 512)  // The bytes may be in another core's cache.
    newlines = bits_where(block, byte => byte == '\n')
    ors = bits_where(block, byte => byte == ' ')
      & bits_where(block[1..], byte => byte == 'o')
      & bits_where(block[2..], byte => byte == 'r')
      & bits_where(block[3..], byte => byte == ' ')
    var left =
      (bits_where(block, byte => byte == ',') | ors | newlines) & (newlines ^ (newlines -% 1))

    // How many there are is hard to predict, so eight are written at a time, needed or not.
    total = count + left.count_ones()
    loop {
      for nth in 0..8 {
        @ends[count + nth] = u32(at + left.trailing_zeros())
        left &= left -% 1
      }

      if left == 0 { break }
      count += 8
    }

    count = total
    if newlines != 0 { return count }
    at += block_size
  }

  none
}

// Returns false if a name isn't known.
simd fn look_up(
  text: [u8],
  from: Size,
  ends: [u32],
  spellings: Spellings,
  edit found: [Option],
) -> Bool {
  require found.size == ends.size

  var start = from
  for nth, end in ends {
    food = spellings.find(text, start + Int(text[start] == ' '), end) else return false
    is_last = text[end] != ' '
    found[nth] = Option(food, is_last)
    start = Int(end) + 3 - 2 * Int(is_last)
  }

  true
}

// `nothing` can only end a slot that has another option, and some slot has to be without it.
inline fn Scanner.uses_nothing_rightly(self, count: Size) -> Bool {
  var faults: u32 = 0, required: u32 = 0, after_last: u32 = 1
  for start in 0..count by 16 {
    row = @found[start..][..16]
    in_line = u32(groups.first(min(count - start, 16)))
    lasts = u32(masks.bitmask_x16(lane => row[lane].is_last())) & in_line
    nothings = u32(masks.bitmask_x16(lane => row[lane].food() == nothing)) & in_line
    faults |= nothings & (~lasts | (lasts << 1) | after_last)
    required |= lasts & ~nothings
    after_last = lasts >> 15
  }

  faults == 0 and required != 0
}
