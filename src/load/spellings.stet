// A cache from the exact bytes of a name to its food. Only names that the parser has accepted go
// in, so finding one here shows that it's a valid name too.
import ../core/kitchen { FoodId, Foods, nothing }
import ../core/names
import ./syntax
import ../rules/grammar { is_name }

// A name of up to 16 bytes is held in `low` and `high`. Its bytes are XORed with commas, which no
// name has, so they can't be taken for the zeros after them. For a longer name, `low` is 0, and
// `high` is its position in `long_names`, plus one.
type Entry { low: u64, high: u64, food: u32 }

const short = 16
const commas: u64 = 0x2c2c_2c2c_2c2c_2c2c

// `places` is a sparse hash table of positions in `entries`, whose first stands for a free place.
// `spelled` has the name that each entry was made from.
pub type Spellings {
  places: List<u32>,
  entries: List<Entry>,
  long_names: List<List<u8>>,
  spelled: ProofOnly<List<List<u8>>>,
}
  claim @entries.size > 0 and @entries[0].low == 0 and @entries[0].high == 0
  claim @spelled.size == @entries.size and every nth in 1..@entries.size {
    is_name(@spelled[nth]) and @entries[nth].spells(@spelled[nth], @long_names)
  }

spec fn Entry.spells(self, name: [u8], long_names: [List<u8>]) -> Bool {
  if @low == 0 {
    long_names.get(@high - 1) is some(stored) and stored == name
  } else {
    is_key(@low, @high, name)
  }
}

spec fn is_key(low: u64, high: u64, name: [u8]) -> Bool {
  name.size <= short and every at in 0..8 {
    u8.wrap(low >> (8 * at)) == key_byte(name, at)
      and u8.wrap(high >> (8 * at)) == key_byte(name, at + 8)
  }
}

spec fn key_byte(name: [u8], at: Int) -> u8 { (name.get(at) else ',') ^ ',' }

proof fn keys_tell_names_apart(low: u64, high: u64, a: [u8], b: [u8]) {
  require is_key(low, high, a), is_key(low, high, b), not a.has(','), not b.has(',')
  claim a == b

  prove every at in 0..short { key_byte(a, at) == key_byte(b, at) }
  prove key_byte(a, a.size) == key_byte(b, a.size) and key_byte(a, b.size) == key_byte(b, b.size)
  prove a.size == b.size
    and every at in 0..a.size { key_byte(a, at) == key_byte(b, at) and a[at] == b[at] }
}

// True if this very spelling was added for the food.
pub spec fn Spellings.has(self, name: [u8], food: Int) -> Bool {
  is_name(name)
    and any nth in 1..@entries.size { @spelled[nth] == name and @entries[nth].food == food }
}

// True if each spelling is of its food's name.
pub spec fn Spellings.are_of(self, foods: Foods) -> Bool {
  every nth in 1..@entries.size {
    @entries[nth].food < foods.all.size
      and foods.key(@entries[nth].food) == names.key(@spelled[nth])
  }
}

pub fn Spellings.new() -> Spellings {
  claim every foods: Foods {
    if foods.all.size > 0 and foods.stored_name(nothing) == "nothing" { result.are_of(foods) }
  }

  var spellings = Spellings {
    places: List.filled(4096, 0),
    entries: [Entry { low: 0, high: 0, food: 0 }],
    long_names: [],
    spelled: proof_only([[]]),
  }

  spellings.add("nothing", nothing)
  spellings
}

// Has no effect if the spelling is already known, or a line would split it.
pub fn Spellings.add(edit self, name: [u8], food: FoodId) {
  claim every foods: Foods {
    if (old self).are_of(foods) and food < foods.all.size and foods.key(food) == names.key(name) {
      @are_of(foods)
    }
  }

  if name.size > short {
    if @find_long(name) is not none or not syntax.is_one_name(name) { return }
    @long_names.push(name)
    @entries.push(Entry { low: 0, high: u64(@long_names.size), food: u32(food) })
  } else {
    low = name.first_items(8).load_le64_padded()
    high = name[min(8, name.size)..].load_le64_padded()
    (key_low, key_high) = key_of(low, high, name.size)
    if @find_short(key_low, key_high) is not none or not syntax.is_one_name(name) { return }
    proof words_give_the_key(low, high, name, key_low, key_high)
    @entries.push(Entry { low: key_low, high: key_high, food: u32(food) })
  }

  @spelled = proof_only(@spelled + [name])
  if 8 * @entries.size > @places.size {
    @places = List.filled(4 * @places.size, 0)
    for nth in 1..@entries.size { @place(nth) }
  } else {
    @place(@entries.size - 1)
  }
}

fn Spellings.place(edit self, nth: Size) {
  entry = @entries[nth]
  var at = if entry.low == 0 {
    Int(names.hash_no_case(@long_names[Int(entry.high) - 1]) >> 8)
  } else {
    hash_short(entry.low, entry.high)
  }

  while @places[at & (@places.size - 1)] != 0 { at += 1 }
  @places[at & (@places.size - 1)] = u32(nth)
}

// For each size of a short name, which bits of two words it takes up.
const used_bits = List.filled_by(short + 1, size => [low_bytes(size), low_bytes(size - 8)])

fn low_bytes(count: Int) -> u64 {
  if count >= 8 { u64.max_value() } else { (u64(1) << (8 * max(count, 0))) - 1 }
}

inline fn key_of(low: u64, high: u64, size: Int) -> (u64, u64) {
  require 0 <= size <= short
  claim result == ((low ^ commas) & low_bytes(size), (high ^ commas) & low_bytes(size - 8))

  ((low ^ commas) & used_bits[size][0], (high ^ commas) & used_bits[size][1])
}

proof fn masked_byte(word: u64, size: Int, at: Int) {
  require -8 <= size <= short, 0 <= at < 8
  claim u8.wrap(((word ^ commas) & low_bytes(size)) >> (8 * at))
    == if at < size { u8.wrap(word >> (8 * at)) ^ ',' } else { 0 }

  mask = low_bytes(size)
  prove u8.wrap(((word ^ commas) & mask) >> (8 * at))
    == (u8.wrap(word >> (8 * at)) ^ ',') & u8.wrap(mask >> (8 * at))
}

proof fn words_give_the_key(low: u64, high: u64, name: [u8], key_low: u64, key_high: u64) {
  require 1 <= name.size <= short, name[0] != ','
  require key_low == (low ^ commas) & low_bytes(name.size),
    key_high == (high ^ commas) & low_bytes(name.size - 8)
  require every at in 0..min(name.size, 8) { u8.wrap(low >> (8 * at)) == name[at] }
  require every at in 0..name.size - 8 { u8.wrap(high >> (8 * at)) == name[at + 8] }
  claim is_key(key_low, key_high, name) and key_low != 0

  prove every at in 0..8 { u8.wrap(key_low >> (8 * at)) == key_byte(name, at) } by {
    masked_byte(low, name.size, at)
  }

  prove every at in 0..8 { u8.wrap(key_high >> (8 * at)) == key_byte(name, at + 8) } by {
    masked_byte(high, name.size - 8, at)
  }

  prove u8.wrap(key_low >> 0) == key_byte(name, 0)
}

// Looks up the bytes from `start` to `end`, which have no comma. It reads 16 from `start`.
pub inline fn Spellings.find(self, text: [u8], start: Int, end: Int) -> u32? {
  claim if result is some(food) {
    0 <= start < end <= text.size and (text[start..end].has(',') or @has(text[start..end], food))
  }

  if not (1 <= end - start <= short) {
    return if end > start { @find_long(text[start..end]) } else { none }
  }

  high = text.load_le64(start + 8)
  key = key_of(text.load_le64(start), high, end - start)
  proof if not text[start..end].has(',') {
    words_give_the_key(text.load_le64(start), high, text[start..end], key.0, key.1)
    prove every nth in 1..@entries.size {
      if @entries[nth].low == key.0 and @entries[nth].high == key.1 {
        @spelled[nth] == text[start..end]
      }
    } by {
      keys_tell_names_apart(key.0, key.1, @spelled[nth], text[start..end])
    }
  }

  @find_short(key.0, key.1)
}

inline fn hash_short(low: u64, high: u64) -> Int {
  Int((((low ^ high.rotate_left(21)) *% 0x9e37_79b9_7f4a_7c15).swap_bytes()) & 0xffff_ffff)
}

inline fn Spellings.find_short(self, low: u64, high: u64) -> u32? {
  claim if result is some(food) { @entries.has(Entry { low, high, food }) }

  var at = hash_short(low, high)
  loop {
    nth = @places[at & (@places.size - 1)]
    entry = @entries[nth]
    if entry.low == low and entry.high == high { return entry.food }
    if nth == 0 { return none }
    at += 1
  }
}

fn Spellings.find_long(self, name: [u8]) -> u32? {
  claim if result is some(food) { @has(name, food) }

  var at = Int(names.hash_no_case(name) >> 8)
  loop {
    entry = @entries[@places[at & (@places.size - 1)]]
    if entry.low == 0 and entry.high == 0 { return none }
    if entry.low == 0 and @long_names[Int(entry.high) - 1] == name { return entry.food }
    at += 1
  }
}
