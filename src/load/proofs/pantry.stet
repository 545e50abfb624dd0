// What a pantry keeps true, and why no later line or sorting changes a food that it has.
part of pantry

pub spec fn Pantry.is_valid(self) -> Bool { @has_filed(@foods.all.size) }

// True if, unless two foods clash, the name of each of the first `count` leads to it, or to the
// food that replaced it.
spec fn Pantry.has_filed(self, count: Int) -> Bool {
  0 < count <= @foods.all.size
    and @foods.is_packed()
    and @foods.stored_name(nothing) == "nothing"
    and @index.is_of(@foods)
    and @spellings.are_of(@foods)
    and (every id: FoodId {
      if @index.has(id) { id < count }
    })
    and (every id: FoodId {
      if @replacements.get(id) is some(later) {
        0 < id < count
          and later < count
          and not @foods.all[id].is_declared
          and @foods.all[later].is_declared
      }
    })
    and (@clash is not none or every id in 1..count {
      @index.has(@resolved(id)) and @foods.key(@resolved(id)) == @foods.key(id)
    })
}

pub spec fn Pantry.extends(self, before: Pantry) -> Bool { @foods.extends(before.foods) }

pub spec fn Pantry.has_entries_of(self, before: Pantry) -> Bool {
  every entry: Entry {
    if before.declares(entry) { @declares(entry) }
  }
}

pub spec fn Pantry.is_settled(self) -> Bool {
  @clash is none and every id: FoodId { @resolved(id) == id }
}

spec fn are_named(foods: Foods, options: [Option], words: [Word]) -> Bool {
  foods.has_all(options) and foods.words(options) == words
}

proof fn adding_keeps_words(before: Foods, after: Foods, options: [Option]) {
  require before.is_packed(), after.extends(before), before.has_all(options)
  claim are_named(after, options, before.words(options))
}

pub proof fn adding_keeps_entries(before: Pantry, after: Pantry) {
  require before.is_valid(), after.extends(before)
  claim after.has_entries_of(before)

  kitchen.adding_changes_no_food(before.foods, after.foods)
  prove every entry: Entry {
    every id in 1..before.foods.all.size {
      if before.foods.records(id, entry) { after.foods.records(id, entry) }
    }
  }
}

spec fn only_foods_grew(before: Pantry, after: Pantry) -> Bool {
  after.foods.extends(before.foods) and identical(after, Pantry { ..before, foods: after.foods })
}

proof fn filing_stays_right(before: Pantry, after: Pantry) {
  require before.is_valid(), only_foods_grew(before, after)
  require every id in before.foods.all.size..after.foods.all.size {
    after.foods.has(id, after.foods.stored_name(id), after.foods.stored(id))
  }

  claim after.has_filed(before.foods.all.size)

  kitchen.adding_changes_no_food(before.foods, after.foods)
}

proof fn one_more_food(before: Pantry, after: Pantry, name: [u8], options: [Option]) {
  id = before.foods.all.size

  require before.is_valid(),
    only_foods_grew(before, after),
    after.foods.all.size == id + 1,
    after.foods.has(id, name, options)

  claim after.has_filed(id)
    and after.foods.stored_name(id) == name
    and after.foods.stored(id) == options

  filing_stays_right(before, after)
}

proof fn last_is_declared(before: Pantry, after: Pantry, name: [u8], options: [Option]) {
  id = before.foods.all.size

  require before.is_valid(),
    after.foods.extends(before.foods),
    after.foods.has(id, name, options),
    after.foods.all[id].is_declared

  claim if before.foods.has_all(options) {
    after.declares(Entry {
      kind: after.foods.all[id].kind,
      name,
      words: before.foods.words(options),
    })
  }

  if not before.foods.has_all(options) { return }
  kitchen.stores_what_it_has(after.foods, id, name, options)
}

proof fn only_itself_resolves_to(pantry: Pantry, stand_in: FoodId) {
  require pantry.has_filed(pantry.foods.all.size - 1)
  claim if pantry.foods.all.get(stand_in) is some(food) and not food.is_declared {
    every id: FoodId { id == stand_in or pantry.resolved(id) != stand_in }
  }
}

spec fn Pantry.are_all_lasting(self, ids: [FoodId]) -> Bool {
  every id in 0..@foods.all.size { @resolved(id) != id or ids.has(id) }
}

spec fn Pantry.are_positions(self, ids: [FoodId], positions: [FoodId]) -> Bool {
  positions.size == @foods.all.size and every id, at in positions { ids.get(at) == @resolved(id) }
}

spec fn is_copy(
  before: Pantry,
  id: FoodId,
  after: Pantry,
  new_id: FoodId,
  new_ids: [FoodId],
) -> Bool {
  (options, copies) = (before.foods.stored(id), after.foods.stored(new_id))
  id < before.foods.all.size
    and new_id < after.foods.all.size
    and after.foods.all[new_id].kind == before.foods.all[id].kind
    and after.foods.stored_name(new_id) == before.foods.stored_name(id)
    and after.foods.all[new_id].is_declared == before.foods.all[id].is_declared
    and copies.size == options.size
    and every at, option in options {
      new_ids.get(option.food()) == copies[at].food() and copies[at].is_last() == option.is_last()
    }
}

proof fn copies_keep_entries(before: Pantry, after: Pantry, order: [FoodId], new_ids: [FoodId]) {
  require before.is_valid(), before.clash is none, before.are_positions(order, new_ids)
  require after.is_valid(), after.foods.all.size == order.size, order[0] == nothing
  require every at in 1..order.size { is_copy(before, order[at], after, at, new_ids) }
  claim after.has_entries_of(before)

  prove every id, new_id in new_ids {
    new_id < order.size and after.foods.key(new_id) == before.foods.key(id)
  }

  prove every entry: Entry {
    every id in 1..before.foods.all.size {
      if before.foods.all[id].is_declared and before.foods.records(id, entry) {
        after.declares(entry)
      }
    }
  } by {
    prove order[new_ids[id]] == id and is_copy(before, id, after, new_ids[id], new_ids)
    prove after.foods.words(after.foods.stored(new_ids[id]))
      == before.foods.words(before.foods.stored(id))
  }
}

pub proof fn spellings_stay_right(before: Pantry, after: Pantry) {
  require before.is_valid(), after.extends(before)
  claim before.spellings.are_of(after.foods)
}
