// Why a sauce's batches never take more than its stock: only one of them is as written.
part of weighing

proof fn stock_is_taken_once(
  kitchen: Kitchen,
  ledger: Ledger,
  pots: [Pot],
  mixes: [Mix],
  sauce: FoodId,
  count: Size,
) {
  require count <= pots.size, hold_each(pots, mixes), mixing.has_one_as_written(kitchen, mixes)
  require use_stock_first(kitchen, ledger, pots, mixes)
  decreases count
  claim stock_taken(pots[..count], sauce) <= (ledger.stock.get(sauce) else 0)
  claim stock_taken(pots[..count], sauce) == 0 or any at in 0..count {
    mixes[at].recipe == sauce and mixing.is_as_written(kitchen, mixes, at)
  }

  if count > 0 {
    stock_is_taken_once(kitchen, ledger, pots, mixes, sauce, count - 1)
  }
}
