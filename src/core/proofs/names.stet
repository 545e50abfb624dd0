// Why the index never files two foods under one name.
part of names

pub spec fn hash_of(bytes: [u8]) -> u32 {
  opaque
  if bytes.size > 1 << 48 { 0 } else { hash_from(bytes, 0, u64(bytes.size)) }
}

spec fn hash_from(bytes: [u8], at: Int, state: u64) -> u32 {
  decreases max(bytes.size - at, 0)

  if at < 0 or bytes.size > 1 << 48 { return 0 }
  if at + 8 < bytes.size {
    return hash_from(bytes, at + 8, mixed(state, bytes.load_le64(at)))
  }

  u32(mixed(state, last_word(bytes)) >> 32)
}

spec fn look_alike(a: [u8], b: [u8]) -> Bool {
  a.size == b.size and a.size <= 1 << 48 and every at, byte in a { byte | 0x20 == b[at] | 0x20 }
}

proof fn case_is_ignored(a: [u8], b: [u8]) {
  require look_alike(a, b)
  claim hash_of(a) == hash_of(b)

  case_is_ignored_from(a, b, 0, u64(a.size))
}

proof fn case_is_ignored_from(a: [u8], b: [u8], at: Int, state: u64) {
  require look_alike(a, b), at >= 0
  decreases max(a.size - at, 0)
  claim hash_from(a, at, state) == hash_from(b, at, state)

  if at + 8 < a.size {
    words_mix_alike(state, a.load_le64(at), b.load_le64(at))
    case_is_ignored_from(a, b, at + 8, mixed(state, a.load_le64(at)))
  } else {
    prove every nth in 0..8 {
      u8.wrap(last_word(a) >> (8 * nth)) | 0x20 == u8.wrap(last_word(b) >> (8 * nth)) | 0x20
    } by {
      prove (a.get(max(a.size - 8, 0) + nth) else 0) | 0x20
        == (b.get(max(b.size - 8, 0) + nth) else 0) | 0x20
    }

    words_mix_alike(state, last_word(a), last_word(b))
  }
}

proof fn words_mix_alike(state: u64, a: u64, b: u64) {
  require every at in 0..8 {
    u8.wrap(a >> (8 * at)) | 0x20 == u8.wrap(b >> (8 * at)) | 0x20
  }

  claim mixed(state, a) == mixed(state, b)

  prove a | 0x2020_2020_2020_2020 == b | 0x2020_2020_2020_2020
}

spec fn home(name_hash: u32, size: Int) -> Int {
  opaque
  if 0 <= size <= 1 << 56 { Int((u64(name_hash) << 32).mul_high(u64(size))) } else { 0 }
}

// True if a search for the hash passes `at` on its way to `end`.
spec fn is_passed(name_hash: u32, size: Int, end: Int, at: Int) -> Bool {
  start = home(name_hash, size)
  if start <= end { start <= at < end } else { at >= start or at < end }
}

spec fn is_reached(entries: [Entry], name_hash: u32, end: Int) -> Bool {
  every at, entry in entries {
    if is_passed(name_hash, entries.size, end, at) { entry.food != 0 }
  }
}

spec fn has_passed_none(
  entries: [Entry],
  name_hash: u32,
  foods: Foods,
  wanted: [u8],
  end: Int,
) -> Bool {
  every at, entry in entries {
    if is_passed(name_hash, entries.size, end, at) {
      entry.hash != name_hash or foods.key(entry.food) != wanted
    }
  }
}

spec fn is_table(entries: [Entry]) -> Bool {
  every at, entry in entries { entry.food == 0 or is_reached(entries, entry.hash, at) }
}

// True if `after` has the same entries in use, and only has one twice if `before` does.
spec fn are_moved(before: [Entry], after: [Entry]) -> Bool {
  (every entry in before { entry.food == 0 or after.has(entry) }) and every entry in after {
    entry.food == 0
      or (before.has(entry) and (not has_twice(after, entry) or has_twice(before, entry)))
  }
}

spec fn has_twice(entries: [Entry], entry: Entry) -> Bool {
  any later in 0..entries.size {
    entries[later] == entry and any earlier in 0..later { entries[earlier] == entry }
  }
}

proof fn one_more_moved(before: [Entry], after: [Entry], at: Size, entry: Entry) {
  require are_moved(before, after), at < after.size, after[at].food == 0
  claim are_moved(before + [entry], after.with_item_at(at, entry))
}

proof fn moving_keeps_names(before: Index, after: Index, foods: Foods) {
  require are_moved(before.entries, after.entries)
  claim if before.is_of(foods) { after.is_of(foods) }
  claim every id: FoodId { after.has(id) == before.has(id) }
}
