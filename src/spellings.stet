// A cache from the exact bytes of a name to its food. Only names that the parser has accepted go
// in, so finding one here shows that it's a valid name too.
import ./kitchen { FoodId, nothing }
import ./names

// A name of up to 16 bytes is held in `low` and `high`. Its bytes are XORed with commas, which no
// name has, so they can't be taken for the zeros after them. For a longer name, `low` is 0, and
// `high` is its position in `long_names`, plus one.
type Entry { low: u64, high: u64, food: u32 }

const short = 16
const commas: u64 = 0x2c2c_2c2c_2c2c_2c2c

// `places` is a sparse hash table of positions in `entries`, whose first stands for a free place.
pub type Spellings { places: List<u32>, entries: List<Entry>, long_names: List<List<u8>> }

pub fn Spellings.new() -> Spellings {
  var spellings = Spellings {
    places: List.filled(4096, 0),
    entries: [Entry { low: 0, high: 0, food: 0 }],
    long_names: [],
  }

  spellings.add("nothing", nothing)
  spellings
}

// Has no effect if the spelling is already known.
pub fn Spellings.add(edit self, name: [u8], food: FoodId) {
  if name.size > short {
    if @find_long(name) is not none { return }
    @long_names.push(name)
    @entries.push(Entry { low: 0, high: u64(@long_names.size), food: u32(food) })
  } else {
    low = name.first_items(8).load_le64_padded()
    (key_low, key_high) = key_of(low, name[min(8, name.size)..].load_le64_padded(), name.size)
    if @find_short(key_low, key_high) is not none { return }
    @entries.push(Entry { low: key_low, high: key_high, food: u32(food) })
  }

  if 8 * @entries.size > @places.size {
    @places = List.filled(4 * @places.size, 0)
    for nth in 1..@entries.size { @place(nth) }
  } else {
    @place(@entries.size - 1)
  }
}

fn Spellings.place(edit self, nth: Size) {
  entry = @entries[nth]
  var at = if entry.low == 0 {
    Int(names.hash_no_case(@long_names[Int(entry.high) - 1]) >> 8)
  } else {
    hash_short(entry.low, entry.high)
  }

  while @places[at & (@places.size - 1)] != 0 { at += 1 }
  @places[at & (@places.size - 1)] = u32(nth)
}

// For each size of a short name, which bits of two words it takes up.
const used_bits = List.filled_by(short + 1, size => [low_bytes(size), low_bytes(size - 8)])

fn low_bytes(count: Int) -> u64 {
  if count >= 8 { u64.max_value() } else { (u64(1) << (8 * max(count, 0))) - 1 }
}

inline fn key_of(low: u64, high: u64, size: Int) -> (u64, u64) {
  ((low ^ commas) & used_bits[size][0], (high ^ commas) & used_bits[size][1])
}

// Looks up the bytes from `start` to `end`, which have no comma. It reads 16 from `start`.
pub inline fn Spellings.find(self, text: [u8], start: Int, end: Int) -> u32? {
  if not (1 <= end - start <= short) {
    return if end > start { @find_long(text[start..end]) } else { none }
  }

  high = text.load_le64(start + 8)
  key = key_of(text.load_le64(start), high, end - start)
  @find_short(key.0, key.1)
}

inline fn hash_short(low: u64, high: u64) -> Int {
  Int((((low ^ high.rotate_left(21)) *% 0x9e37_79b9_7f4a_7c15).swap_bytes()) & 0xffff_ffff)
}

inline fn Spellings.find_short(self, low: u64, high: u64) -> u32? {
  var at = hash_short(low, high)
  loop {
    nth = @places[at & (@places.size - 1)]
    entry = @entries[nth]
    if entry.low == low and entry.high == high { return entry.food }
    if nth == 0 { return none }
    at += 1
  }
}

fn Spellings.find_long(self, name: [u8]) -> u32? {
  var at = Int(names.hash_no_case(name) >> 8)
  loop {
    entry = @entries[@places[at & (@places.size - 1)]]
    if entry.low == 0 and entry.high == 0 { return none }
    if entry.low == 0 and @long_names[Int(entry.high) - 1] == name { return entry.food }
    at += 1
  }
}
