type Item = Int where 0 <= it < 30

test "replacing runs gives the same items as in a plain list" (
  steps: List<(Item, Item, List<Item>)>,
) {
  var list = BlockList.new<Int>(block_size: 2), plain = List<Int>()
  for (a, b, candidates) in steps {
    (low, high) = (min(a, b), max(a, b))
    (before, after) = (plain.filter(n => n < low), plain.filter(n => n > high))
    run = list.find_run(n => n < low, n => n <= high)
    expect run.items == plain.filter(n => low <= n <= high)
    expect run.before == before.last() and run.after == after.first()

    items = candidates.map(n => low + n % (high - low + 1)).sorted()
    list.replace(run, items)
    plain = before + items + after
    expect list.blocks.flat_map(block => block) == plain
    expect list.blocks.all(block => 1 <= block.size <= 4)
  }
}
