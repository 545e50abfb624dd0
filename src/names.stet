// Finds foods by name. Names match whatever their case, and however their accents were typed.
import unicode
import ./kitchen { FoodId, Foods }

pub fn are_same(a: Str, b: Str) -> Bool {
  a.equals_no_case_ascii(b)
    or (not (a.is_ascii() and b.is_ascii()) and unicode.name_key(a) == unicode.name_key(b))
}

// Names that are the same have the same hash.
pub fn hash(name: Str) -> u32 {
  if name.is_ascii() { hash_no_case(name) } else { hash_no_case(unicode.name_key(name)) }
}

// Ignores the bit that tells an ASCII capital from its small letter.
pub inline fn hash_no_case(bytes: [u8]) -> u32 {
  var state = u64(bytes.size), at = 0
  while at + 8 < bytes.size {
    state = mixed(state, bytes.load_le64(at))
    at += 8
  }

  last = if bytes.size >= 8 { bytes.load_le64(bytes.size - 8) } else { bytes.load_le64_padded() }
  u32(mixed(state, last) >> 32)
}

inline fn mixed(state: u64, word: u64) -> u64 {
  (state.rotate_left(29) ^ (word | 0x2020_2020_2020_2020)) *% 0x9e37_79b9_7f4a_7c15
}

// A food of 0 marks a free entry.
type Entry { hash: u32, food: u32 }

const free = Entry { hash: 0, food: 0 }

// A hash table with linear probing. The names themselves stay in a `Foods`.
pub type Index { entries: List<Entry>, count: Size }

pub fn Index.new() -> Index { Index { entries: List.filled(1024, free), count: 0 } }

pub fn Index.find(self, foods: Foods, name: Str, name_hash: u32) -> FoodId? {
  food = @entries[@place_of(name_hash, other => are_same(foods.name(other), name))].food
  if food == 0 { none } else { food }
}

// Files a food under its name, and returns the one that it replaces.
pub inline fn Index.put(edit self, foods: Foods, id: FoodId, name_hash: u32) -> FoodId? {
  if 4 * @count >= 3 * @entries.size { @grow() }
  at = @place_of(name_hash, other => are_same(foods.name(other), foods.name(id)))
  replaced = replace(edit @entries[at], Entry { hash: name_hash, food: u32(id) }).food
  if replaced != 0 { return replaced }
  @count += 1
  none
}

// Returns the place that has the name, or else where it belongs.
inline fn Index.place_of(self, name_hash: u32, has_name: fn(FoodId) -> Bool) -> Size {
  var at = @start_of(name_hash)
  loop {
    entry = @entries[at]
    if entry.food == 0 or (entry.hash == name_hash and has_name(entry.food)) { return at }

    at = (at + 1) & (@entries.size - 1)
  }
}

// The hash's top bits are its best.
inline fn Index.start_of(self, name_hash: u32) -> Size {
  Int((u64(name_hash) << 32).mul_high(u64(@entries.size)))
}

fn Index.grow(edit self) {
  for entry in replace(edit @entries, List.filled(4 * @entries.size, free)) {
    if entry.food == 0 { continue }
    var at = @start_of(entry.hash)
    while @entries[at].food != 0 { at = (at + 1) & (@entries.size - 1) }
    @entries[at] = entry
  }
}
