// A sorted list that's kept in short blocks, so that a change in the middle doesn't move all the
// items after it.

// No block is empty.
pub type BlockList<T> { blocks: List<List<T>>, block_size: Size }

// Some items in a row, which may be none, and the items on each side of them.
pub data Run<T> { before: T?, items: List<T>, after: T?, block: Size, offset: Size }

pub fn BlockList.new<T>(block_size: Size) -> BlockList<T> {
  require block_size > 0

  BlockList { blocks: [], block_size }
}

// The list has to have the items that are before the run, then those in it, and then the rest.
pub fn BlockList.find_run<T: Copy>(self, is_before: fn(T) -> Bool, is_in: fn(T) -> Bool) -> Run<T> {
  if @blocks.is_empty() {
    return Run { before: none, items: [], after: none, block: 0, offset: 0 }
  }

  // This is the block with the last item that's before the run, or else the first block.
  block = @blocks[1..].partition_point(items => is_before(items[0]))
  offset = @blocks[block].partition_point(is_before)
  var run = Run { before: @blocks[block].get(offset - 1), items: [], after: none, block, offset }
  for at in block..@blocks.size {
    for item in @blocks[at][if at == block { offset } else { 0 }..] {
      if not is_in(item) { return Run { ..run, after: item } }
      run.items.push(item)
    }
  }

  run
}

// The list mustn't have changed since the run was found.
pub fn BlockList.replace<T: Copy>(edit self, run: Run<T>, take items: List<T>) {
  if @blocks.is_empty() { @blocks.push([]) }
  end = run.offset + run.items.size
  while @blocks[run.block].size < end {
    next = @blocks.remove(run.block + 1)
    @blocks[run.block].append(next)
  }

  @blocks[run.block].replace_range(run.offset, end, items)
  while @blocks[run.block].size > 2 * @block_size {
    rest = @blocks[run.block].split_off(@blocks[run.block].size - @block_size)
    @blocks.insert(run.block + 1, rest)
  }

  if @blocks[run.block].is_empty() { @blocks.remove(run.block) }
}
