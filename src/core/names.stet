// Finds foods by name. Names match whatever their case, however their accents were typed, and
// whatever invisible characters were pasted in with them.
import unicode
import ./kitchen { FoodId, Foods }

part proofs/names

// Two names are the same if they have the same key.
pub spec fn key(name: [u8]) -> [u8] {
  opaque
  if name.size > 1 << 48 or not is_utf8(name) { return name }
  if name.is_ascii() { name.lower_ascii() } else { unicode_key(name) else "" }
}

// It's optional so that a claim can call it without showing that it returns.
fn unicode_key(name: Str) -> Text? {
  if not name.chars.any(unicode.is_default_ignorable) { return with_one_i(unicode.name_key(name)) }
  visible = unicode.split_where(name, unicode.is_default_ignorable).join("")
  with_one_i(unicode.name_key(unicode.words(visible).join(" ")))
}

const dot_above: Char = '\u{307}'

// In Turkish, I is the capital of ı, and İ of i, so all four have to match. Unicode's folding
// leaves ı as it is, and makes İ an i with a dot added, which may come after another accent.
fn with_one_i(take folded: Text) -> Text {
  if not folded.chars.any(character => character == 'ı' or character == dot_above) { return folded }
  var merged = "", is_on_i = false
  for character in unicode.nfd(folded).chars {
    if unicode.category(character) != :nonspacing_mark { is_on_i = character is 'i' | 'ı' }
    if is_on_i and character == dot_above { continue }
    merged.push_char(if character == 'ı' { 'i' } else { character })
  }

  unicode.nfc(merged)
}

pub fn key_of(name: Str) -> Text {
  claim result == key(name)

  if name.is_ascii() {
    name.lower_ascii()
  } else {
    unicode_key(name) else panic("every name has a key")
  }
}

pub fn are_same(a: Str, b: Str) -> Bool {
  claim result == (key(a) == key(b))

  if a.is_ascii() and b.is_ascii() {
    a.equals_no_case_ascii(b)
  } else {
    a == b or key_of(a) == key_of(b)
  }
}

// Sorts a list that's to be printed by its names, whatever their case. It doesn't go by `key_of`,
// which takes ı for i: the owner has chosen that these lists have "ıspanak" after z.
pub inline fn sort<T: Any>(edit items: [T], name_of: fn(T) -> Str) {
  items.sort_by(item => unicode.name_key(name_of(item)))
}

// True if the text is one of the file's own words, such as "or", when it's matched as a name is.
pub spec fn reads_as(text: [u8], word: [u8]) -> Bool {
  is_utf8(text) and has_initial(text, word) and key(text) == key(word)
}

// Only an invisible character, which isn't ASCII, can come before the word's first letter.
spec fn has_initial(text: [u8], word: [u8]) -> Bool {
  (some(first), some(initial)) = (text.first(), word.first()) else return false
  first | 0x20 == initial or (first >= 0x80 and any byte in text { byte | 0x20 == initial })
}

// Making a key is slow, and the first letter rules out nearly every text without one.
pub inline fn is_read_as(text: [u8], word: Str) -> Bool {
  claim result == reads_as(text, word)

  (some(first), some(initial)) = (text.first(), word.bytes.first()) else return false
  (first | 0x20 == initial or (first >= 0x80 and text.any(byte => byte | 0x20 == initial)))
    and text.utf8() is some(name)
    and are_same(name, word)
}

// True if the name is empty, or has only spaces and invisible characters.
pub fn is_blank(name: Str) -> Bool {
  name.chars.all(character => character == ' ' or unicode.is_default_ignorable(character))
}

pub fn hash(name: Str) -> u32 {
  claim result == hash_of(key(name))

  if not name.is_ascii() { return hash_no_case(key_of(name)) }
  proof case_is_ignored(name, key(name))
  hash_no_case(name)
}

// Ignores the bit that tells an ASCII capital from its small letter.
pub inline fn hash_no_case(bytes: [u8]) -> u32 {
  claim result == hash_of(bytes)

  var state = u64(bytes.size), at = 0
  while at + 8 < bytes.size {
    invariant hash_from(bytes, at, state) == hash_of(bytes)

    state = mixed(state, bytes.load_le64(at))
    at += 8
  }

  u32(mixed(state, last_word(bytes)) >> 32)
}

inline fn last_word(bytes: [u8]) -> u64 {
  claim every nth in 0..8 {
    u8.wrap(result >> (8 * nth)) == (bytes.get(max(bytes.size - 8, 0) + nth) else 0)
  }

  if bytes.size >= 8 { bytes.load_le64(bytes.size - 8) } else { bytes.load_le64_padded() }
}

inline fn mixed(state: u64, word: u64) -> u64 {
  (state.rotate_left(29) ^ (word | 0x2020_2020_2020_2020)) *% 0x9e37_79b9_7f4a_7c15
}

// A food of 0 marks a free entry.
type Entry { hash: u32, food: u32 }

const free = Entry { hash: 0, food: 0 }

// A hash table with linear probing. The names themselves stay in a `Foods`.
pub type Index { entries: List<Entry>, count: Size }
  claim is_table(@entries)

pub spec fn Index.has(self, id: Int) -> Bool {
  id != 0 and any entry in @entries { entry.food == id }
}

// True if each food is filed under its name's hash, and no two of them have the same name.
pub spec fn Index.is_of(self, foods: Foods) -> Bool {
  (every entry in @entries {
    entry.food == 0
      or (entry.food < foods.all.size and entry.hash == hash_of(foods.key(entry.food)))
  })
    and every at, entry in @entries {
      every other_at, other in @entries {
        if entry.food != 0 and other.food != 0 and foods.key(entry.food) == foods.key(other.food) {
          at == other_at
        }
      }
    }
}

pub fn Index.new() -> Index {
  claim every foods: Foods { result.is_of(foods) }
  claim every id: FoodId { not result.has(id) }

  Index { entries: List.filled(1024, free), count: 0 }
}

pub fn Index.find(self, foods: Foods, name: Str, name_hash: u32) -> FoodId? {
  claim if result is some(id) {
    @has(id) and id < foods.all.size and foods.key(id) == key(name)
  }

  food = @entries[place_of(@entries, name_hash, foods, name)].food
  if food == 0 { none } else { food }
}

pub fn Index.find_declared(self, foods: Foods, name: Str) -> FoodId? {
  claim if result is some(id) { 0 < id < foods.all.size and foods.key(id) == key(name) }

  id = try @find(foods, name, hash(name))
  if foods.all[id].is_declared { id } else { none }
}

// Files a food under its name, and returns the one that it replaces.
pub inline fn Index.put(edit self, foods: Foods, id: FoodId, name_hash: u32) -> FoodId? {
  require id != 0
  spec is_ready = (old self).is_of(foods) and name_hash == hash_of(foods.key(id))
  claim if result is some(replaced) {
    (old self).has(replaced) and foods.key(replaced) == foods.key(id)
  }

  claim if is_ready { @is_of(foods) and @has(id) }
  claim every other: FoodId {
    if (old self).has(other) and result != other { @has(other) }
  }

  claim every other: FoodId {
    if @has(other) { other == id or (old self).has(other) }
  }

  spec given = self
  if 4 * @count >= 3 * @entries.size { @grow() }
  proof moving_keeps_names(given, self, foods)
  at = place_of(@entries, name_hash, foods, foods.name(id))
  entry = Entry { hash: name_hash, food: u32(id) }
  replaced = @entries[at].food
  @entries[at] = entry
  if replaced != 0 { return replaced }
  @count += 1
  none
}

// Returns the place that has the name, or else where it belongs.
inline fn place_of(entries: [Entry], name_hash: u32, foods: Foods, name: Str) -> Size {
  claim result < entries.size and is_reached(entries, name_hash, result)
  claim has_passed_none(entries, name_hash, foods, key(name), result)
  claim entries[result].food == 0
    or (entries[result].food < foods.all.size and foods.key(entries[result].food) == key(name))

  var at = start_of(name_hash, entries.size)
  loop {
    entry = entries[at]
    if entry.food == 0 or (entry.hash == name_hash and are_same(foods.name(entry.food), name)) {
      return at
    }

    at = after(at, entries.size)
  }
}

// The hash's top bits are its best.
inline fn start_of(name_hash: u32, size: Size) -> Size {
  claim result == home(name_hash, size)

  Int((u64(name_hash) << 32).mul_high(u64(size)))
}

inline fn after(at: Size, size: Size) -> Size {
  if at + 1 == size { 0 } else { at + 1 }
}

fn Index.grow(edit self) {
  claim are_moved(old @entries, @entries)

  var larger = List.filled(4 * @entries.size, free)
  for nth, entry in @entries {
    if entry.food == 0 { continue }
    var at = start_of(entry.hash, larger.size)
    while larger[at].food != 0 {
      invariant is_reached(larger, entry.hash, at)

      at = after(at, larger.size)
    }

    proof one_more_moved(@entries[..nth], larger, at, entry)
    larger[at] = entry
  }

  @entries = larger
}
