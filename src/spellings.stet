// A cache from the exact bytes of a name to its food. Only names that the parser has accepted go
// in, so finding one here shows that it's a valid name too.
import hint
import ./kitchen { FoodId, nothing }
import ./names

// A name of up to 16 bytes is held in `low` and `high`, padded with zeros. For a longer one, `low`
// is where it starts in `long_names`.
type Entry { low: u64, high: u64, size: Size, food: u32 }

const short = 16

// `places` is a sparse hash table of positions in `entries`, whose first stands for a free place.
pub type Spellings { places: List<u32>, entries: List<Entry>, long_names: List<u8> }

pub fn Spellings.new() -> Spellings {
  var spellings = Spellings {
    places: List.filled(4096, 0),
    entries: [Entry { low: 0, high: 0, size: 0, food: 0 }],
    long_names: [],
  }

  spellings.add("nothing", nothing)
  spellings
}

// Has no effect if the spelling is already known.
pub fn Spellings.add(edit self, name: [u8], food: FoodId) {
  if name.size > short {
    if @find_long(name) is not none { return }
    @entries.push(Entry { low: u64(@long_names.size), high: 0, size: name.size, food: u32(food) })
    @long_names.extend(name)
  } else {
    low = name.first_items(8).load_le64_padded()
    high = name[min(8, name.size)..].load_le64_padded()
    if @find_short(low, high, name.size) is not none { return }
    @entries.push(Entry { low, high, size: name.size, food: u32(food) })
  }

  if 8 * @entries.size > @places.size {
    @places = List.filled(4 * @places.size, 0)
    for nth in 1..@entries.size { @place(nth) }
  } else {
    @place(@entries.size - 1)
  }
}

fn Spellings.place(edit self, nth: Size) {
  entry = @entries[nth]
  var at = if entry.size > short {
    Int(names.hash_no_case(@long_name(entry)) >> 8)
  } else {
    hash_short(entry.low, entry.high)
  }

  while @places[at & (@places.size - 1)] != 0 { at += 1 }
  @places[at & (@places.size - 1)] = u32(nth)
}

// For each size of a short name, which bits of two words it takes up.
const used_bits = List.filled_by(short + 1, size => [low_bytes(size), low_bytes(size - 8)])

fn low_bytes(count: Int) -> u64 {
  if count >= 8 { u64.max_value() } else { (u64(1) << (8 * max(count, 0))) - 1 }
}

// Looks up the first `size` bytes of `text`, which has at least 16.
pub inline fn Spellings.find(self, text: [u8], size: Int) -> u32? {
  if not (1 <= size <= short) {
    hint.cold_path()
    return if size > 0 { @find_long(text[..size]) } else { none }
  }

  @find_short(text.load_le64(0) & used_bits[size][0], text.load_le64(8) & used_bits[size][1], size)
}

inline fn hash_short(low: u64, high: u64) -> Int {
  (a, b) = (low ^ 0x9e37_79b9_7f4a_7c15, high ^ 0xd6e8_feb8_6659_fd93)
  Int(((a *% b) ^ a.mul_high(b)) >> 24)
}

inline fn Spellings.find_short(self, low: u64, high: u64, size: Size) -> u32? {
  var at = hash_short(low, high)
  loop {
    entry = @entries[@places[at & (@places.size - 1)]]
    if entry.low == low and entry.high == high and entry.size == size { return entry.food }
    if entry.size == 0 { return none }
    at += 1
  }
}

fn Spellings.find_long(self, name: [u8]) -> u32? {
  hint.no_inline()
  var at = Int(names.hash_no_case(name) >> 8)
  loop {
    entry = @entries[@places[at & (@places.size - 1)]]
    if entry.size == name.size and @long_name(entry) == name { return entry.food }
    if entry.size == 0 { return none }
    at += 1
  }
}

fn Spellings.long_name(self, entry: Entry) -> [u8] { @long_names[Int(entry.low)..][..entry.size] }
