import ./helpers { at }

type Seconds = List<u8> where it.size <= 40

test "every stretch is counted as if by going through it" (seconds: Seconds, done_at: u8) {
  times = seconds.map(second => at(1s * (second % 8)))
  done = at(1s * (done_at % 9))
  deadlines = Deadlines.new(times)
  for end in 0..=times.size {
    for start in 0..=end {
      expect deadlines.count_missed(start, end, done) == times[start..end].count(due => due < done)
    }
  }
}
