// Counts how many in any stretch of a list of deadlines would be missed. The list may be in any
// order. A plan asks this for every size of batch, so going through it each time would be too slow.

// A Fenwick tree: each block has the deadlines of a stretch that ends at its position, sorted.
pub type Deadlines { blocks: List<List<MonotonicTime>> }

pub fn Deadlines.new(times: [MonotonicTime]) -> Deadlines {
  Deadlines { blocks: List.filled_by(times.size, at => times[(at & (at + 1))..at + 1].sorted()) }
}

pub fn Deadlines.size(self) -> Size { @blocks.size }

// How many of those from `start` up to `end` are earlier than `done`.
pub fn Deadlines.count_missed(self, start: Size, end: Size, done: MonotonicTime) -> Int {
  @missed_of_first(end, done) - @missed_of_first(start, done)
}

fn Deadlines.missed_of_first(self, count: Size, done: MonotonicTime) -> Int {
  var missed = 0, left = count
  while left > 0 {
    block = @blocks[left - 1]
    missed += block.partition_point(deadline => deadline < done)
    left -= block.size
  }

  missed
}
